#include "lib/forecaster_rt.c"
#include "lib/forecaster_try.c"
