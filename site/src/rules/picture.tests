// Compares the guide and the template with the outline as it was drawn. The model walks along that,
// and shares nothing with the measuring.
import ./cutting { Cutting }
import ./design { Design }
import ./gauge { Gauge }
import ./paper { Piece }
import ./plan { Plan }
import ./profile
import ./samples { hole, polygon }
import ./scan
import ./shape { Coordinate }
import ./template { Template }

// On this grid, points often lie on a sheet's border or along a hole's edge.
type Notch = Int where 0 <= it <= 20

// Its root is up to 3 units wide, and with none it's only a line.
data Spike { root: (Notch, Notch), tip: (Notch, Notch), width: (Breadth, Breadth) }
type Breadth = Int where 0 <= it <= 3
type Spikes = List<Spike> where it.size <= 3

data Bite { from: (Notch, Notch), to: (Notch, Notch) } where from.0 != to.0 and from.1 != to.1
type Bites = List<Bite> where it.size <= 2

type Corners = List<(Coordinate, Coordinate)>
type Place = (F64, F64)

fn Spike.corners(self) -> Corners {
  (x, y) = (@root.0 * 50, @root.1 * 50)
  [(x, y), (min(x + @width.0, 1000), min(y + @width.1, 1000)), (@tip.0 * 50, @tip.1 * 50)]
}

// Its left, top, right and bottom.
fn Bite.sides(self) -> (Coordinate, Coordinate, Coordinate, Coordinate) {
  (
    min(@from.0, @to.0) * 50,
    min(@from.1, @to.1) * 50,
    max(@from.0, @to.0) * 50,
    max(@from.1, @to.1) * 50,
  )
}

fn Bite.has(self, place: Place) -> Bool {
  (left, top, right, bottom) = @sides()
  F64(left) <= place.0 <= F64(right) and F64(top) <= place.1 <= F64(bottom)
}

// Every part here is a triangle.
fn is_inside(corners: Corners, place: Place) -> Bool {
  turns = List.filled_by(3, i => {
    (a, b) = (corners[i], corners[(i + 1) % 3])
    F64(b.0 - a.0) * (place.1 - F64(a.1)) - F64(b.1 - a.1) * (place.0 - F64(a.0))
  })

  turns.all(it => it > 0.0) or turns.all(it => it < 0.0)
}

// Places all round a ring, under a unit apart.
fn walk(corners: [Place]) -> List<Place> {
  var places = List<Place>()
  for i, from in corners {
    to = corners[(i + 1) % corners.size]
    (dx, dy) = (to.0 - from.0, to.1 - from.1)
    count = (1.5 * dx.hypot(dy)).ceil().to_int_clamped()
    for step in 0..count {
      places.push((from.0 + dx * F64(step) / F64(count), from.1 + dy * F64(step) / F64(count)))
    }
  }

  places
}

data Picture { parts: List<Corners>, bites: List<Bite> }

fn Picture.is_cut(self, place: Place) -> Bool { @bites.any(bite => bite.has(place)) }

fn Picture.has(self, place: Place) -> Bool {
  @parts.any(part => is_inside(part, place)) and not @is_cut(place)
}

// Places in the picture, all along the parts' edges and just outside the holes'.
fn Picture.rim(self) -> List<Place> {
  along_parts = @parts.flat_map(part => walk(part.map(((x, y)) => (F64(x), F64(y)))))
  along_holes = @bites.flat_map(bite => {
    sides = bite.sides()
    (left, top) = (F64(sides.0) - 1e-3, F64(sides.1) - 1e-3)
    (right, bottom) = (F64(sides.2) + 1e-3, F64(sides.3) + 1e-3)
    walk([(left, top), (right, top), (right, bottom), (left, bottom)])
  })

  along_parts.filter(place => not @is_cut(place)) + along_holes.filter(place => @has(place))
}

fn Picture.gauge(self, height: Int) -> Gauge? {
  holes = @bites.map(bite => {
    (left, top, right, bottom) = bite.sides()
    hole(left, top, right, bottom)
  })

  design = Design { shape: @parts.map(part => polygon(part)) + holes, height }
  Gauge(design, try profile.measure(design.shape.map(scan.outline_of)))
}

fn picture_of(spikes: Spikes, bites: Bites) -> Picture {
  body: Corners = [(400, 600), (600, 600), (500, 400)]
  Picture { parts: [body] + spikes.map(spike => spike.corners()), bites }
}

fn y_of(level: Int) -> F64 { 1000.0 - F64(level) / 100.0 }

test "the guide spans the picture from tip to tip, and no more" (spikes: Spikes, bites: Bites) {
  picture = picture_of(spikes, bites)
  plan = Plan(picture.gauge(200_000) else return, :cm)
  rim = picture.rim()
  (xs, ys) = (rim.map(place => place.0), rim.map(place => place.1))
  marks = plan.gauge.marks
  expect (F64(plan.left) / 10.0).is_near(xs.min() else -9.0, 1.0)
  expect (F64(plan.right) / 10.0).is_near(xs.max() else -9.0, 1.0)
  expect y_of(marks[0].floor).is_near(ys.max() else -9.0, 1.0)
  expect y_of(marks[marks.size - 1].level).is_near(ys.min() else -9.0, 1.0)
}

// Where a place is on the wall, counted in pieces from the template's corner.
fn in_pieces(cutting: Cutting, place: Place) -> Place {
  size = F64(cutting.gauge.height) * 100.0 / F64(cutting.gauge.levels_tall())
  across = (place.0 - F64(cutting.across.origin) / 10.0) * size
  up = (y_of(cutting.up.origin) - place.1) * size
  (across / F64(cutting.width), up / F64(cutting.height))
}

fn pieces_near(cutting: Cutting, place: Place, units: F64) -> List<Piece> {
  (left, top) = in_pieces(cutting, (place.0 - units, place.1 - units))
  (right, bottom) = in_pieces(cutting, (place.0 + units, place.1 + units))
  var pieces = List<Piece>()
  for row in bottom.floor().to_int_clamped()..=top.floor().to_int_clamped() {
    for column in left.floor().to_int_clamped()..=right.floor().to_int_clamped() {
      pieces.push(Piece { row, column })
    }
  }

  pieces
}

fn check_sheets(picture: Picture, template: Template) {
  (cutting, rim) = (template.cutting, picture.rim())
  printed = Set.of(template.pieces)

  // Up to half a unit past the first or last row of sheets is traced along its border.
  (top, foot) = (1000.0 - cutting.up.border(cutting.rows) / 100.0, y_of(cutting.up.origin))
  for (x, y) in rim {
    expect top - 0.501 < y < foot + 0.501
    expect pieces_near(cutting, (x, y.clamp(top, foot)), 1e-6).any(piece => printed.has(piece))
  }

  near_rim = Set.of(rim.flat_map(place => pieces_near(cutting, place, 1.0)))
  for row in 0..cutting.rows {
    for column in 0..cutting.columns {
      x = (cutting.across.border(column) + cutting.across.border(column + 1)) / 20.0
      y = 1000.0 - (cutting.up.border(row) + cutting.up.border(row + 1)) / 200.0
      if picture.has((x, y)) {
        expect printed.has(Piece { row, column })
      } else if printed.has(Piece { row, column }) {
        expect near_rim.has(Piece { row, column })
      }
    }
  }
}

// Each corner that's clear of everything else has a traced line that ends on it.
fn check_tips(picture: Picture, template: Template) {
  cutting = template.cutting
  for index, part in picture.parts {
    tip = (F64(part[2].0), F64(part[2].1))
    others = Picture { parts: picture.parts[..index] + picture.parts[index + 1..], bites: [] }
    is_crowded = others.has(tip) or others.rim().any(it => (it.0 - tip.0).hypot(it.1 - tip.1) < 1.0)
    if is_crowded or picture.is_cut(tip) or part.all(corner => corner == part[2]) { continue }

    (across, up) = in_pieces(cutting, tip)
    expect template.pieces.any(piece => {
      (x, y) = ((across - F64(piece.column)) * 180.0, (up - F64(piece.row)) * 240.0)
      -1.0 < x < 181.0 and -1.0 < y < 241.0 and template.linework.outline(piece).any(edge => {
        [edge.from, edge.to].any(end => (end.x - x).hypot(end.y - y) < 0.1)
      })
    })
  }
}

test "the sheets hold the whole picture, and none is blank" (
  spikes: Spikes,
  bites: Bites,
  size: Notch,
) {
  picture = picture_of(spikes, bites)
  gauge = picture.gauge(12_000 * (size + 1)) else return
  template = template.cut(Cutting(gauge, :small, :cm)) else return
  check_sheets(picture, template)
  check_tips(picture, template)
}
