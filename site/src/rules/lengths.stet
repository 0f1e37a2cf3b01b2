// Lengths on the real wall, and how a person with a tape measure reads them.
import json { Json }

// Lengths are in hundredths of a millimeter, in which tenths of a centimeter and of an inch are
// both exact.
pub const millimeter = 100

// `ticks` is how many marks a tape measure has to the unit.
pub table Unit | label: Str    | symbol: Str | length: Int | ticks: Int {
  cm           | "Centimeters" | "cm"        | 1000        | 10
  inch         | "Inches"      | "in"        | 2540        | 16
}

pub Unit is Json

// A number of units, as it's typed.
pub type Reading = Decimal(1)

// Reads "1.5", "1,5" or "1.5 cm".
pub fn Unit.read(self, typed: Str) -> Int? {
  number = (typed.trim().strip_suffix(@symbol) else typed).trim().replace(",", ".")
  if number.cut('.') is (_, some(decimals)) and decimals.size > 1 { return none }
  (try Reading.read(number)).units.checked_mul(@length / 10)
}

pub fn Unit.reading_of(self, length: Int) -> Reading {
  Reading.units(rounded(length * 10, @length))
}

// To the nearest tick.
pub fn Unit.write(self, length: Int) -> Text { @write_ticks(rounded(length * @ticks, @length)) }

// To the tick below.
pub fn Unit.write_down(self, length: Int) -> Text { @write_ticks(length * @ticks / @length) }

fn Unit.write_ticks(self, count: Int) -> Text {
  match self {
    :cm => "{Reading.units(count)} cm"
    :inch => "{in_sixteenths(count)} in"
  }
}

fn in_sixteenths(count: Int) -> Text {
  whole = count / 16
  var top = count % 16, bottom = 16
  if top == 0 { return "{whole}" }
  while top % 2 == 0 { (top, bottom) = (top / 2, bottom / 2) }
  if whole == 0 { "{top}/{bottom}" } else { "{whole} {top}/{bottom}" }
}

// The first of 1, 2, 5, 10, 20, 50 and so on that's at least `least`.
pub fn round_number(least: Int) -> Int {
  claim if least <= 1 { result == 1 } else { least <= result and 2 * result <= 5 * (least - 1) }

  var power = 1
  while 5 * power < least { power *= 10 }

  if power >= least { power } else if 2 * power >= least { 2 * power } else { 5 * power }
}

pub fn in_millimeters(length: Int) -> F64 { F64(length) / F64(millimeter) }

pub fn in_hundredths(length: F64) -> Int { (length * F64(millimeter)).round().to_int_clamped() }

pub fn rounded(top: Int, bottom: Int) -> Int {
  require bottom > 0
  claim -bottom < 2 * (result * bottom - top) <= bottom

  (2 * top + bottom).floor_div(2 * bottom)
}

expect Unit.cm.write(123_449) == "123.4 cm"
expect [0, 2, 3, 6, 11, 495].map(round_number) == [1, 2, 5, 10, 20, 500]
expect Unit.cm.write(0) == "0.0 cm"
expect Unit.inch.write(2540 * 12) == "12 in"
expect Unit.inch.write(2540 * 12 + 950) == "12 3/8 in"
expect Unit.inch.write(160) == "1/16 in"
expect Unit.inch.write(2539) == "1 in"
expect Unit.inch.read("1.5 in") == 3810
expect Unit.cm.read("1,5") == 1500
expect Unit.cm.read("1,500") is none
expect Unit.inch.reading_of(180_000) == 70.9
expect Unit.cm.write_down(1499) == "1.4 cm"
