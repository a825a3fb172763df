test "normal intervals agree with mpmath" {
  expect normal_half_width(0.5).is_near(0.67448975019608174, 1e-14)
  expect normal_half_width(0.95).is_near(1.9599639845400539, 1e-14)
  expect normal_half_width(0.999999).is_near(4.8916384756929318, 1e-14)
  expect 8.0 < normal_half_width(F64(1).nextafter(0.0)) < 8.5
}
