import ./design { Design, WallHeight }
import ./paper { Paper }
import ./presets
import ./samples { box, frame, gauge_of, hole, panel, polygon, post, shelves, template_of }
import ./shape { Coordinate }

fn names(design: Design, paper: Paper = :small) -> Text {
  template_of(design, paper: paper).pieces.map(piece => piece.name()).join(" ")
}

fn sheet_count(design: Design, paper: Paper) -> Int? {
  cut(Cutting(gauge_of(design), paper, design.unit)).map(template => template.pieces.size)
}

fn neighbors(template: Template, row: Int, column: Int) -> Text {
  Side.all.map(side => template.neighbor(Piece { row, column }, side)?.name() else "-").join(" ")
}

test "paint that ends on a border starts no new column" {
  expect names(panel()) == "1A 1B 1C 1D 2A 2B 2C 2D 3A 3B 3C 3D 4A 4B 4C 4D"
  expect template_of(panel()).cutting.columns == 4
  expect neighbors(template_of(panel()), 1, 1) == "3B 2A 1B 2C"
}

test "the paper and the unit give a piece's size" {
  expect names(panel(), paper: :large) == "1A 1B 1C 2A 2B 2C 3A 3B 3C"
  inches = Design { ..panel(), unit: :inch }
  expect names(inches) == "1A 1B 1C 1D 1E 2A 2B 2C 2D 2E 3A 3B 3C 3D 3E 4A 4B 4C 4D 4E"
  cutting = template_of(inches, paper: :large).cutting
  expect (cutting.width, cutting.height) == (25_400, 38_100)
}

test "a piece that's all hole is left out" {
  expect names(frame()) == "1A 1B 1C 1D 2A 2D 3A 3D 4A 4B 4C 4D"
  expect neighbors(template_of(frame()), 1, 0) == "3A - 1A -"
}

test "a row that paint only touches is left out, and renames no other" {
  expect names(shelves()) == "1A 1B 1C 1D 4A 4B 4C 4D"
  expect neighbors(template_of(shelves()), 3, 0) == "- - - 4B"
}

test "a template has up to 200 sheets" {
  expect sheet_count(post(480), :small) == 200 and names(post(480)).ends_with("20I 20J")
  expect sheet_count(post(481), :small) is none and sheet_count(post(481), :large) == 104
  expect Paper.all.all(paper => sheet_count(post(3000), paper) is none)
}

test "columns go on past Z" {
  strip = Design { shape: [box(0, 480, 1000, 500)], height: 10_000 }
  expect sheet_count(strip, :small) == 28 and names(strip).ends_with("1Z 1AA 1AB")
}

test "only painted pieces count toward the limit, however many are left out" {
  // Each speck is 2 units square, which is 10 cm on the wall. The second is 49.9 m from the first.
  specks = Design { shape: [box(0, 0, 2, 2), box(998, 0, 1000, 2)], height: 10_000 }
  expect names(specks) == "1A 1JR"

  // This covers 20 million pieces.
  expect sheet_count(Design { shape: [box(0, 0, 1000, 1)], height: 3_000_000 }, :small) is none
}

test "the bear has no sheet between its ears" {
  bear = template_of(presets.sample)
  expect (bear.cutting.rows, bear.cutting.columns) == (9, 10)
  printed = bear.pieces.map(piece => piece.name())
  expect ["3J", "6A", "6B", "9A", "9E"].all(name => not printed.has(name))
  expect ["1B", "4A", "4J", "5D", "9C", "9G"].all(name => printed.has(name))
}

// An L on nine pieces, whose foot is 24 cm tall and whose post is 18 cm wide.
fn corner_with(ring: shape.Ring) -> Design {
  Design { shape: [box(0, 0, 180, 720), box(0, 480, 540, 720), ring], height: 72_000 }
}

test "a whisker's tip gets a sheet, even where it adds nothing to the size" {
  whisker = polygon([(180, 100), (361, 100), (180, 101)])
  expect names(corner_with(whisker)) == "1A 1B 1C 2A 3A 3B 3C"
}

test "a tip that only touches a border starts no new sheet" {
  whisker = polygon([(180, 100), (360, 100), (180, 101)])
  expect names(corner_with(whisker)) == "1A 1B 1C 2A 3A 3B"
}

test "a part that's only a line, and runs along a border, is on the sheets of one side" {
  expect names(corner_with(polygon([(360, 480), (360, 0), (360, 480)]))) == "1A 1B 1C 2A 2C 3A 3C"
  expect names(corner_with(polygon([(180, 0), (540, 0), (180, 0)]))) == "1A 1B 1C 2A 3A 3B 3C"
}

test "a whisker that runs just under the foot of the sheets is still on them" {
  // The hole ends it a third of a unit below the post.
  whisker = polygon([(180, 720), (900, 721), (180, 720)])
  shape = [box(0, 0, 180, 720), box(0, 0, 540, 240), whisker, hole(420, 700, 950, 750)]
  expect names(Design { shape, height: 72_000 }) == "1A 1B 1C 2A 3A 3B 3C"
}

test "a piece that's all paint gets a sheet, though the measuring missed it" {
  // The one row is measured along its middle, where the paint ends at 90 cm.
  wedge = Design { shape: [polygon([(0, 0), (1, 1), (0, 1)])], height: 180_000 }
  expect names(wedge).starts_with("1A 1B 1C 1D 1E 1F 1G 1H 1I 1J 2A")
}

// Boxes on a coarse grid often end exactly on a border.
type Notch = Int where 0 <= it <= 9
data Block { x: Notch, y: Notch, width: Notch, height: Notch, is_hole: Bool }
type Blocks = List<Block> where it.size <= 5

fn Block.has(self, x: Int, y: Int) -> Bool { @x <= x <= @x + @width and @y <= y <= @y + @height }

test "the sheets are those of a plain model" (blocks: Blocks, size: Notch, paper: Paper) {
  // A square of the grid is 50 units, and `side` centimeters on the wall.
  side = size + 10
  var squares = List<(Int, Int)>()
  for y in 0..20 {
    for x in 0..20 {
      around = blocks.filter(block => block.has(x, y))
      if not around.is_empty() and around.all(block => not block.is_hole) { squares.push((x, y)) }
    }
  }

  left = squares.map(it => it.0).min() else return
  (top, bottom) = (squares[0].1, squares[squares.size - 1].1)
  (width, height) = if paper == :small { (18, 24) } else { (25, 38) }
  var expected = Set<(Int, Int)>()
  for (x, y) in squares {
    for across in [(x - left) * side, (x - left + 1) * side - 1] {
      for up in [(bottom - y) * side, (bottom - y + 1) * side - 1] {
        expected.add((up / height, across / width))
      }
    }
  }

  shape = blocks.map(it => {
    ring = box(it.x * 50, it.y * 50, (it.x + it.width + 1) * 50, (it.y + it.height + 1) * 50)
    shape.Ring { ..ring, is_hole: it.is_hole }
  })

  design = Design { shape, height: (bottom - top + 1) * side * 1000 }
  found = cut(Cutting(gauge_of(design), paper, :cm))
  expect found.map(it => it.pieces.map(piece => (piece.row, piece.column)))
    == if expected.size > 200 { none } else { some(expected.keys().sorted()) }
}
