// The C side of libm.stet.
// cc: -lm
#include <math.h>
#include "stet.h"

// lgamma also writes the global signgam, which nothing here reads.
static F64List libm_lgamma(F64Slice xs) {
  double *results = stet_allocate(xs.size * sizeof(double));
  for (size_t i = 0; i < xs.size; i++) results[i] = lgamma(xs.data[i]);
  return (F64List){.data = results, .size = xs.size};
}

static double libm_log1p(double x) { return log1p(x); }
