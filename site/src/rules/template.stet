// Finds the pieces that get a sheet.
import ./axis { Reach }
import ./cutting { Cutting, ground_is_inside_the_grid }
import ./linework { Linework }
import ./paper { Piece, Side }

pub const max_sheets = 200

// A piece gets a sheet for either of two reasons, and neither covers the other.
// - It has ground. That's in whole cells, so it can be proved that no measured paint and no band's
//   line is left without a sheet. But it misses thin tips.
// - The outline reaches it. That finds the tips, but in floats, so it's only tested. It can also
//   miss a piece that the ground has, since cells and rows jut a little past a slanting edge.
pub spec fn needs_sheet(linework: Linework, piece: Piece) -> Bool {
  linework.cutting.has_ground(piece) or linework.reaches(piece)
}

// Row by row from the bottom, and left to right, with no piece twice.
pub spec fn are_in_order(pieces: [Piece]) -> Bool {
  every later in 0..pieces.size {
    every earlier in 0..later {
      (pieces[earlier].row, pieces[earlier].column) < (pieces[later].row, pieces[later].column)
    }
  }
}

// Whether these are just the pieces that need a sheet, and come before a row and column.
spec fn are_first_sheets(linework: Linework, pieces: [Piece], row: Int, column: Int) -> Bool {
  are_in_order(pieces) and every piece: Piece {
    pieces.has(piece)
      == (needs_sheet(linework, piece) and (piece.row, piece.column) < (row, column))
  }
}

// It stops at one more than a template can have, since a long, low shape may cover millions.
fn pieces_to_print(linework: Linework) -> List<Piece> {
  claim are_in_order(result) and every piece in result { needs_sheet(linework, piece) }
  claim if result.size <= max_sheets {
    every piece: Piece {
      if needs_sheet(linework, piece) { result.has(piece) }
    }
  }

  prove every piece: Piece {
    if needs_sheet(linework, piece) { linework.cutting.is_in_grid(piece) }
  } by {
    ground_is_inside_the_grid(linework.cutting, piece)
  }

  var pieces = List<Piece>()
  for row in 0..linework.cutting.rows {
    invariant are_first_sheets(linework, pieces, row, 0)

    columns = columns_to_print(linework, row)
    var from = 0
    while first_from(columns, from) is some(column) {
      invariant from >= 0 and are_first_sheets(linework, pieces, row, from)

      pieces.push(Piece { row, column })
      if pieces.size > max_sheets { return pieces }
      from = column + 1
    }
  }

  pieces
}

// The columns that need a sheet in a row of pieces. They're in no order, and many are repeated.
fn columns_to_print(linework: Linework, row: Int) -> List<Reach> {
  require 0 <= row < linework.cutting.rows
  claim every column: Int {
    (any reach in result { reach.has(column) }) == needs_sheet(linework, Piece { row, column })
  }

  linework.cutting.ground_columns(row) + linework.reached_columns(row)
}

// The least number, from `from` on, that's in any of the reaches.
fn first_from(reaches: [Reach], from: Int) -> Int? {
  claim if result is some(first) {
    first >= from and any reach in reaches { reach.has(first) }
  }

  claim every number: Int {
    if number >= from and (any reach in reaches { reach.has(number) }) {
      result is some(first) and first <= number
    }
  }

  var first: Int? = none
  for reach in reaches {
    start = max(reach.from, from)
    if start < reach.to { first = min(first else start, start) }
  }

  first
}

// `pieces` are the ones that are printed, in the order of their sheets.
pub type Template {
  pub readonly cutting: Cutting,
  pub readonly linework: Linework,
  pub readonly pieces: List<Piece>,
}
  claim identical(@linework.cutting, @cutting)
  claim @pieces.size <= 200 and are_in_order(@pieces)
  claim every piece: Piece { @pieces.has(piece) == needs_sheet(@linework, piece) }

// Returns none if it would take too many sheets.
pub fn cut(take cutting: Cutting) -> Template? {
  claim if result is some(template) {
    identical(template.cutting, cutting) and identical(template.linework, Linework(cutting))
  }

  claim if result is none {
    any needed: List<Piece> {
      needed.size > 200
        and are_in_order(needed)
        and every piece in needed { needs_sheet(Linework(cutting), piece) }
    }
  }

  linework = Linework(cutting)
  pieces = pieces_to_print(linework)
  if pieces.size > max_sheets { return none }
  Template { cutting, linework, pieces }
}

// The printed piece that adjoins one side of a piece.
pub fn Template.neighbor(self, piece: Piece, side: Side) -> Piece? {
  claim result
    == if needs_sheet(@linework, piece.next_to(side)) { some(piece.next_to(side)) } else { none }

  next = piece.next_to(side)
  if @pieces.has(next) { next } else { none }
}

// A cell may lie across a border, so this is said of each point in it.
pub proof fn each_bit_of_paint_is_on_one_sheet(
  template: Template,
  x: Int,
  level: Int,
  across: Int,
  up: Int,
) {
  spec cutting = template.cutting

  require cutting.gauge.profile.is_painted(x, level)
  require cutting.across.start_of(x) <= across < cutting.across.start_of(x + 1)
  require cutting.up.start_of(level) <= up < cutting.up.start_of(level + 1)

  claim any piece in template.pieces { cutting.holds(piece, across, up) }
  claim every i, first in template.pieces {
    every j, second in template.pieces {
      if cutting.holds(first, across, up) and cutting.holds(second, across, up) { i == j }
    }
  }

  piece = Piece {
    row: up.floor_div(cutting.up.side),
    column: across.floor_div(cutting.across.side),
  }

  prove cutting.gauge.profile.is_ground(x, level) and cutting.has_ground(piece)
}
