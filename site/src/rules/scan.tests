import ./samples { box, hole, polygon }

fn width_at(rings: [Ring], y: Cell) -> Int {
  painted_spans(rings.map(outline_of), y).sum(span => span.width())
}

test "two legs are measured without the gap between them" {
  legs = [box(100, 0, 200, 500), box(400, 0, 450, 500)].map(outline_of)
  expect painted_spans(legs, 2005) == [Span { from: 1000, to: 2000 }, Span { from: 4000, to: 4500 }]
  expect painted_spans(legs, 5005).is_empty()
}

test "overlapping parts count once" {
  expect width_at([box(100, 0, 300, 500), box(200, 0, 400, 500)], 5) == 3000
}

test "parts that overlap or touch make one span" {
  parts = [box(100, 0, 300, 500), box(200, 0, 400, 500), box(400, 0, 450, 500)].map(outline_of)
  expect painted_spans(parts, 5) == [Span { from: 1000, to: 4500 }]
}

test "a hole takes away only what it covers" {
  body = box(100, 0, 500, 500)
  expect width_at([body, hole(200, 0, 300, 500)], 5) == 3000
  expect width_at([hole(200, 0, 300, 500), body], 5) == 3000
  expect width_at([body, hole(200, 0, 300, 500), hole(250, 0, 350, 500)], 5) == 2500
  expect width_at([body, hole(450, 0, 900, 500)], 5) == 3500
  expect width_at([body, hole(600, 0, 900, 500)], 5) == 4000
  expect width_at([body, hole(0, 0, 900, 500)], 5) == 0
}

test "both halves of an outline that crosses itself are painted" {
  bow_tie = polygon([(0, 0), (400, 400), (400, 0), (0, 400)])
  expect width_at([bow_tie], 1000) == 2000
}

test "a loop inside its own outline isn't a hole" {
  corners: List<(Int, Int)> = [(0, 0), (300, 0), (300, 300), (0, 300)]
  expect width_at([polygon((corners + corners).map(((x, y)) => (x, y)))], 1000) == 3000
}
