test "a figure is over its limit only if it's printed as more" {
  for (figure, limit) in [(120.0, 120.0), (120.049, 120.0), (600.0, 600.0), (600.049, 600.0)] {
    expect not is_over(figure, limit) and is_over(figure + 0.051, limit)
  }
}
