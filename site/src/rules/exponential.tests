test "it agrees with the library's exp, over the whole of the longest flight" {
  for hundredths in -100..=7000 {
    power = F64(hundredths) / 100.0
    expect (1.0 / exponential(power)).is_near((-power).exp(), 1e-10)
  }
}

expect exponential(0.0) == 1.0
