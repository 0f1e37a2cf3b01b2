// Shapes to start from, and the design that a first visit shows.
import ./design { Design, Milestone }
import ./shape { Point, Ring, Shape, oval }

pub table Preset | label: Str {
  bear           | "Teddy bear"
  heart          | "Heart"
  star           | "Star"
  paw            | "Paw"
  house          | "House"
  trophy         | "Trophy"
  tree           | "Tree"
  thermometer    | "Thermometer"
}

pub const sample = Design {
  shape: bear(),
  title: "Teddy Bear Telethon",
  goal: 250_000,
  large_gift: 3000,
  paint: :honey,
  milestones: [
    Milestone { amount: 60_000, name: "A new playroom" },
    Milestone { amount: 130_000, name: "Two family suites" },
    Milestone { amount: 210_000, name: "The children’s scanner" },
  ],
}

pub fn Preset.shape(self) -> Shape {
  match self {
    :bear => bear()
    :heart => [
      symmetric("500,250! 600,125 750,85 895,165 950,330 870,535 690,730 500,930!"),
      cut(ring("150,350! 175,235 285,175! 215,255")),
    ]
    :star => [symmetric("500,45! 635,350! 965,385! 720,610! 790,940! 500,770!")]
    :paw => [symmetric("500,480 610,525 690,640 785,770 750,900 630,915 500,880")]
      + pair(ring("640,70 730,150 735,300 650,400 555,335 550,180"))
      + pair(ring("890,330 950,410 925,530 835,590 775,520 800,395"))
    :house => [
      symmetric("500,60! 960,470! 850,470! 850,940!"),
      ring("680,130! 790,130! 790,400! 680,400!"),
      cut(symmetric("500,640 570,665 595,730! 595,900!")),
      cut(oval(500, 330, 70, 70)),
    ] + pair(cut(ring("655,560! 785,560! 785,700! 655,700!")))
    :trophy => [symmetric("740,60! 725,330 640,500 545,580! 545,750! 680,810! 710,940!")]
      + pair(ring("700,120! 880,140 925,270 830,410 640,480!"))
      + pair(cut(ring("742,180! 840,192 862,268 802,355 705,400! 730,300")))
    :tree => [
      symmetric("500,45! 700,290! 610,290! 810,540! 690,540! 910,800! 565,800! 565,955!"),
      cut(oval(540, 250, 26, 26)),
      cut(oval(410, 460, 32, 32)),
      cut(oval(620, 680, 36, 36)),
      cut(oval(330, 720, 30, 30)),
    ]
    :thermometer => [symmetric("500,40 560,65 585,130! 585,720!"), oval(500, 800, 160, 160)]
  }
}

// An empty board or an untouched preset is one click away, so replacing it loses nothing.
pub fn is_own_outline(shape: Shape) -> Bool {
  not shape.is_empty() and Preset.all.all(preset => preset.shape() != shape)
}

// Nothing is lost by opening a file over the first visit's design, or over the file's own.
pub fn is_own_design(open: Design, from_file: Design) -> Bool {
  open != sample and open != from_file
}

fn bear() -> Shape {
  head = oval(500, 245, 205, 175)
  ear = oval(668, 105, 76, 76)
  body = symmetric("500,385 610,425 690,570 705,740 630,860 500,885")
  arm = ring("560,445 690,458 820,498 885,572 830,634 700,602 580,560")
  leg = ring("590,770 690,735 790,715 870,790 850,910 740,965 610,900")
  parts = [head, body] + pair(ear) + pair(arm) + pair(leg)

  nose = symmetric("500,262 533,270 525,296 500,308")
  smile = symmetric("500,340 560,322! 500,364")
  heart = symmetric("500,590! 528,558 572,566 582,614 548,664 500,706!")
  holes = [nose, smile, heart]
    + pair(oval(582, 218, 17, 20))
    + pair(oval(680, 95, 30, 30))
    + pair(oval(785, 842, 42, 54))

  parts + holes.map(cut)
}

// Reads points such as "10,20 30,40!", where the second is a corner.
fn points(text: Str) -> List<Point> {
  text.words().list().map(word => read_point(word) else panic("a preset has a bad point"))
}

fn read_point(word: Str) -> Point? {
  (position, mark) = word.cut('!')
  (x, some(y)) = position.cut(',') else return none
  Point { x: try x.to_int(), y: try y.to_int(), is_corner: mark is not none }
}

fn ring(text: Str) -> Ring { Ring { points: points(text) } }

// Makes a ring from its right half, which is listed from the top down.
fn symmetric(text: Str) -> Ring {
  right = points(text)
  left = right.map(point => point.mirrored()).filter(point => not right.has(point))
  Ring { points: right + left.reversed() }
}

fn pair(right: Ring) -> List<Ring> { [right, right.mirrored()] }

fn cut(outline: Ring) -> Ring { Ring { ..outline, is_hole: true } }
