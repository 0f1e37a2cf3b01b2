// Cuts one direction of the wall into equal pieces, and says where the board's places fall on them.
// Places are cells going across, and levels going up.

// Pieces count from zero at the place `origin`. Each place is `step` long and each piece `side`, in
// a unit so small that both are whole. So nothing is rounded, and touching is told from
// overlapping.
pub data Axis { origin: Int, step: Int, side: Int } where step > 0 and side > 0

pub fn Axis.start_of(self, place: Int) -> Int { (place - @origin) * @step }

// The place where a piece starts.
pub fn Axis.border(self, piece: Int) -> F64 { F64(@origin) + F64(piece * @side) / F64(@step) }

// The pieces that a stretch of the outline is in, which needn't end at whole places.
pub fn Axis.pieces_between(self, from: F64, to: F64) -> Reach {
  size = F64(@side) / F64(@step)
  Reach {
    from: ((from - F64(@origin)) / size).floor().to_int_clamped(),
    to: ((to - F64(@origin)) / size).ceil().to_int_clamped(),
  }
}

// Whether some of a place's length is inside a piece.
pub spec fn Axis.overlaps(self, place: Int, piece: Int) -> Bool {
  (place - @origin) * @step < (piece + 1) * @side and piece * @side < (place + 1 - @origin) * @step
}

// The numbers from `from` up to `to`, which is left out.
pub data Reach { from: Int, to: Int }

pub fn Reach.has(self, number: Int) -> Bool { @from <= number < @to }

// The places that are at least partly in a piece.
pub fn Axis.places_in(self, piece: Int) -> Reach {
  claim result.from < result.to
  claim every place: Int { result.has(place) == @overlaps(place, piece) }

  Reach {
    from: @origin + (piece * @side).floor_div(@step),
    to: @origin + ((piece + 1) * @side).ceil_div(@step),
  }
}

// Whether the places from `from` up to `to` are wholly in a piece.
pub spec fn Axis.encloses(self, piece: Int, from: Int, to: Int) -> Bool {
  piece * @side <= (from - @origin) * @step and (to - @origin) * @step <= (piece + 1) * @side
}

pub fn Axis.places_inside(self, piece: Int) -> Reach {
  claim every from: Int {
    every to: Int {
      @encloses(piece, from, to) == (result.from <= from and to <= result.to)
    }
  }

  Reach {
    from: @origin + (piece * @side).ceil_div(@step),
    to: @origin + ((piece + 1) * @side).floor_div(@step),
  }
}

// The pieces that have some of the places from `from` up to `to`.
pub fn Axis.pieces_over(self, from: Int, to: Int) -> Reach {
  require from < to
  claim every piece: Int {
    result.has(piece) == any place in from..to { @overlaps(place, piece) }
  }

  pieces = Reach { from: @start_of(from).floor_div(@side), to: @start_of(to).ceil_div(@side) }
  prove every piece: Int {
    pieces.has(piece) == any place in from..to { @overlaps(place, piece) }
  } by {
    overlaps_some_place(self, from, to, piece)
  }

  pieces
}

proof fn overlaps_some_place(axis: Axis, from: Int, to: Int, piece: Int) {
  require from < to
  decreases to - from
  claim (any place in from..to { axis.overlaps(place, piece) })
    == ((from - axis.origin) * axis.step < (piece + 1) * axis.side
      and piece * axis.side < (to - axis.origin) * axis.step)

  if from + 1 < to { overlaps_some_place(axis, from, to - 1, piece) }
}
