// cgo only compiles the C files that are beside the Go ones.
#include "lib/newscrop_rt.c"
#include "lib/newscrop_try.c"
