// Finds unbroken paint that's large enough to write on.
import ./curve { Cell, board_cells }
import ./profile { Level, Profile, levels_per_row, middle_of }
import ./scan { Span }
import ./shape

// Whether a box has paint in every grain.
pub spec fn is_clear(profile: Profile, from: Int, to: Int, low: Int, high: Int) -> Bool {
  every level in low..high {
    every x in from..to { profile.is_painted(x, level) }
  }
}

pub spec fn holds(spans: [Span], from: Int, to: Int) -> Bool {
  any span in spans { span.from <= from and to <= span.to }
}

// The spans, `width` or wider, that are painted all the way from `low` up to `high`.
pub fn clearings(profile: Profile, low: Level, high: Level, width: Int) -> List<Span> {
  require low < high and width > 0
  claim every span in result {
    span.width() >= width and is_clear(profile, span.from, span.to, low, high)
  }

  // None is missed.
  claim every x: Cell {
    if is_clear(profile, x, x + width, low, high) { holds(result, x, x + width) }
  }

  (first, end) = (low / levels_per_row, high.ceil_div(levels_per_row))
  var found = wide_spans(profile, first, width)
  for row in first + 1..end {
    invariant every span in found {
      span.width() >= width
        and every done in first..row { is_solid(profile, span.from, span.to, done) }
    }

    // A box that's clear is solid in each row, so no row drops it.
    invariant every x: Cell {
      if is_clear(profile, x, x + width, low, high) { holds(found, x, x + width) }
    }

    prove every x: Cell {
      if is_clear(profile, x, x + width, low, high) { is_solid(profile, x, x + width, row) }
    }

    found = overlap(found, wide_spans(profile, row, width), width)
  }

  found
}

spec fn is_solid(profile: Profile, from: Int, to: Int, row: Int) -> Bool {
  every x in from..to { profile.is_painted(x, row * levels_per_row) }
}

fn wide_spans(profile: Profile, row: Int, width: Int) -> List<Span> {
  require 0 <= row < shape.board_size and width > 0
  claim every span in result {
    span.width() >= width and is_solid(profile, span.from, span.to, row)
  }

  claim every x: Cell {
    if is_solid(profile, x, x + width, row) { holds(result, x, x + width) }
  }

  spans = scan.painted_spans(profile.outlines, middle_of(row))

  spans.filter(span => span.width() >= width)
}

// What's in both lists, where that's `width` or wider.
fn overlap(first: [Span], second: [Span], width: Int) -> List<Span> {
  claim every span in result {
    span.width() >= width and holds(first, span.from, span.to) and holds(second, span.from, span.to)
  }

  claim every x: Cell {
    if holds(first, x, x + width) and holds(second, x, x + width) { holds(result, x, x + width) }
  }

  first
    .flat_map(a => second.map(b => Span { from: max(a.from, b.from), to: min(a.to, b.to) }))
    .filter(span => span.width() >= width)
}
