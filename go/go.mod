module newscrop

go 1.22
