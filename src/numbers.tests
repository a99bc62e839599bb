import ./samples { percent }

test "a percentage is read exactly, or not at all" {
  expect read_percent("100%") == 100 * percent and read_percent("0%") == 0
  expect read_percent(".5%") == percent / 2 and read_percent("1e-16%") == 1
  for word in ["5", "%", "-1%", "100.0000000000000001%", "1e-17%", "1e999%", "5%%"] {
    expect read_percent(word) is none
  }
}

test "a percentage reads back as it was written" (units: Percentage) {
  expect read_percent(percent_text(units)) == units
}

test "a tolerance may end in rel, and is limited like any percentage" {
  expect read_tolerance("2%") == :points(2 * percent)
  expect read_tolerance("25.0%rel") == :relative(25 * percent)
  expect read_tolerance("1e-16%rel") == :relative(1)
  for word in ["5", "rel", "5rel", "%rel", "5rel%", "5%REL", "5%relrel", "101%rel", "1e-17%rel"] {
    expect read_tolerance(word) is none
  }
}

test "a tolerance reads back as it was written" (tolerance: Tolerance) {
  expect read_tolerance(tolerance_text(tolerance)) == tolerance
}

fn share_text(share: Int) -> Text {
  var text = ""
  add_fraction(edit text, share)
  text.add(" = ")
  add_share_percent(edit text, share)
  text
}

test "a share is written exactly" {
  expect share_text(0) == "0 = 0%" and share_text(whole) == "1 = 100%"
  expect share_text(whole / 2) == "1/2 = 50%"
  expect share_text(whole / 256 * 77) == "77/256 = 30.078125%"
  expect share_text(1)
    == "1/1152921504606846976 = 0.0000000000000000867361737988403547205962240695953369140625%"
}

test "an amount is written as a mixed number" {
  expect drops_text(0) == "0" and drops_text(whole / 8) == "1/8" and drops_text(whole * 3) == "3"
  expect drops_text(i128(whole) * 1000 + whole / 4 * 3) == "1000 3/4"
}
