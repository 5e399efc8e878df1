#include "lib/quantity_rt.c"
#include "lib/quantity_try.c"
