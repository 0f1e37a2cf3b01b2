// The paper that a template is printed on, and the names of its pieces.
import json { Json }
import ./lengths { Unit }

pub table Paper | label: Str {
  small         | "A4 or Letter"
  large         | "A3 or Tabloid"
}

pub Paper is Json

// A piece's width and height, in the design's unit.
table units_in_piece(paper: Paper, unit: Unit) -> (Int, Int) {
  :small | :cm   => (18, 24)
  :small | :inch => (7, 9)
  :large | :cm   => (25, 38)
  :large | :inch => (10, 15)
}

pub fn Paper.piece_width(self, unit: Unit) -> Int { units_in_piece(self, unit).0 * unit.length }

pub fn Paper.piece_height(self, unit: Unit) -> Int { units_in_piece(self, unit).1 * unit.length }

// Both count from zero, at the bottom left.
pub data Piece { row: Int, column: Int }

pub fn Piece.name(self) -> Text { "{row_name(@row)}{column_name(@column)}" }

pub fn row_name(row: Int) -> Text { "{row + 1}" }

pub fn column_name(column: Int) -> Text {
  letter = Char(u8('A' + column % 26))
  if column < 26 { "{letter}" } else { "{column_name(column / 26 - 1)}{letter}" }
}

expect [0, 25, 26, 27, 51, 52, 701, 702].map(column_name).join(" ") == "A Z AA AB AZ BA ZZ AAA"
expect Piece { row: 1, column: 1 }.name() == "2B"

pub table Side | label: Str | rows: Int | columns: Int {
  above        | "Above"    | 1         | 0
  left         | "Left"     | 0         | -1
  below        | "Below"    | -1        | 0
  right        | "Right"    | 0         | 1
}

pub fn Piece.next_to(self, side: Side) -> Piece {
  Piece { row: @row + side.rows, column: @column + side.columns }
}
