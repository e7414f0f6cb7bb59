# newscrop

A library that a Go service calls to choose crops for news photos. SPEC.md describes it.
