import ./samples { percent }

test "a percentage is read exactly, or not at all" {
  expect read_percent("100%") == 100 * percent and read_percent("0%") == 0
  expect read_percent(".5%") == percent / 2 and read_percent("1e-16%") == 1
  for word in ["5", "%", "-1%", "100.0000000000000001%", "1e-17%", "1e999%", "5%%"] {
    expect read_percent(word) is none
  }
}

test "a percentage reads back as it was written" (units: Tolerance) {
  expect read_percent(percent_text(units)) == units
}
