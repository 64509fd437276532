// These tests call the real C library, in its sandbox.
import math { pi }

test "lgamma gives the logarithms of factorials" {
  logs = Libm.lgamma([1.0, 2.0, 6.0, 0.5])
  expect logs[0] == 0.0 and logs[1] == 0.0
  expect logs[2].exp().is_near(120.0, 1e-12)
  expect logs[3].exp().is_near(pi.sqrt(), 1e-14)
  expect Libm.lgamma([]).is_empty()
}

test "log1p keeps what 1 + x would round away" {
  expect Libm.log1p(1e-20) == 1e-20
  expect Libm.log1p(-0.5).is_near(F64(0.5).ln(), 1e-15)
}
