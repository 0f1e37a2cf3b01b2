// Reads what `write` gives, as a painter would, in sixteenths of an inch.
fn sixteenths_in(written: Str) -> Int? {
  var count = 0
  for word in (try written.strip_suffix(" in")).words() {
    (top, bottom) = word.cut('/')
    count += (try top.to_int()) * 16 / (try (bottom else "1").to_int())
  }

  count
}

test "a length in inches is written to the nearest sixteenth, or to the one below" (length: u32) {
  nearest = sixteenths_in(Unit.inch.write(length)) else panic("it can't be read")
  expect (nearest * 2540 - Int(length) * 16).abs() <= 1270
  below = sixteenths_in(Unit.inch.write_down(length)) else panic("it can't be read")
  expect 0 <= Int(length) * 16 - below * 2540 < 2540
}

test "a length in centimeters is written to the nearest millimeter, or to the one below" (
  length: u32,
) {
  nearest = Unit.cm.read(Unit.cm.write(length)) else panic("it can't be read")
  expect (nearest - Int(length)).abs() <= 50
  below = Unit.cm.read(Unit.cm.write_down(length)) else panic("it can't be read")
  expect 0 <= Int(length) - below < 100
}
