// cgo compiles only the C files in this folder.
#include "lib/rivertrips_rt.c"
#include "lib/rivertrips_try.c"
