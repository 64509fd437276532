// The GNU C library's lgamma and log1p. libm.c answers the port.

pub port Libm {
  // The logarithm of the gamma function at each number. It takes a list because fitting a pattern
  // needs many at once, and each call crosses to another process.
  lgamma(xs: [F64]) readonly -> List<F64>
    guarded claim result.size == xs.size

  // The logarithm of 1 + x, which stays accurate when x is tiny.
  log1p(x: F64) readonly -> F64
}
