// Lengths on the real wall, and how a person with a tape measure reads them.
import json { Json }

// Lengths are in hundredths of a millimeter, in which tenths of a centimeter and of an inch are
// both exact.
pub const millimeter = 100

pub table Unit | symbol: Str | length: Int {
  cm           | "cm"        | 1000
  inch         | "in"        | 2540
}

pub Unit is Json

// A number of units, as it's typed.
pub type Reading = Decimal(1)

pub fn Unit.length_of(self, reading: Reading) -> Int? { reading.units.checked_mul(@length / 10) }

pub fn Unit.reading_of(self, length: Int) -> Reading {
  Reading.units(rounded(length * 10, @length))
}

// To the nearest millimeter, or sixteenth of an inch.
pub fn Unit.write(self, length: Int) -> Text {
  match self {
    :cm => "{@reading_of(length)} cm"
    :inch => "{in_sixteenths(rounded(length * 16, @length))} in"
  }
}

fn in_sixteenths(count: Int) -> Text {
  whole = count / 16
  var top = count % 16, bottom = 16
  if top == 0 { return "{whole}" }
  while top % 2 == 0 { (top, bottom) = (top / 2, bottom / 2) }
  if whole == 0 { "{top}/{bottom}" } else { "{whole} {top}/{bottom}" }
}

pub fn rounded(top: Int, bottom: Int) -> Int { (2 * top + bottom).floor_div(2 * bottom) }

expect Unit.cm.write(123_449) == "123.4 cm"
expect Unit.cm.write(0) == "0.0 cm"
expect Unit.inch.write(2540 * 12) == "12 in"
expect Unit.inch.write(2540 * 12 + 950) == "12 3/8 in"
expect Unit.inch.write(160) == "1/16 in"
expect Unit.inch.write(2539) == "1 in"
expect Unit.inch.length_of(1.5) == 3810
expect Unit.inch.reading_of(180_000) == 70.9
