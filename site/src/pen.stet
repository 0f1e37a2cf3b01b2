// Drawing new parts and holes by hand.
import widgets/toasts
import ./editor { Pointer }
import ./rules/freehand
import ./rules/shape { Point, Shape, board_size, max_rings, nearest_point }
import ./rules/twins
import ./studio

pub table Tool | label: Str    | hint: Str {
  reshape      | "Reshape"     | "Pull any edge or point. Drag the inside of a part or a hole to move it."
  part         | "Draw a part" | "Draw a loop on the board, or click for a circle."
  hole         | "Cut a hole"  | "Draw a loop over the picture, or click for a round hole."
}

pub data Stroke { pointer_id: Int, points: List<Point> }

pub var tool = Tool.reshape
pub var stroke: Stroke? = none

pub fn choose(next: Tool) {
  @tool = next
  @stroke = none
  if next != :reshape { editor.deselect() }
}

pub fn put_down(pointer: Pointer) {
  if @stroke is some(other) and other.pointer_id != pointer.id { return }
  @stroke = Stroke { pointer_id: pointer.id, points: [nearest_point(pointer.x, pointer.y)] }
}

pub fn move(pointer: Pointer) {
  if edit @stroke is some(drawn) and drawn.pointer_id == pointer.id {
    drawn.points.push(nearest_point(pointer.x, pointer.y))
  }
}

pub fn lift(pointer_id: Int) {
  if @stroke?.pointer_id != pointer_id { return }
  drawn = @stroke.take() else return
  add(drawn.points)
}

pub fn drop_stroke() { @stroke = none }

// This is for someone with no pointer, who can then move the circle with the arrow keys.
pub fn tap_middle() { add([Point { x: board_size / 2, y: board_size / 2 }]) }

fn add(points: [Point]) {
  ring = freehand.ring_from(points, @tool == :hole)
    else return toasts.show("Draw a loop, so that there’s something inside it.")

  var next: Shape = copy studio.design.shape
  place = twins.add_ring(edit next, ring, editor.mirrors)
    else return toasts.show("A picture can have up to {max_rings} parts and holes.")

  studio.set_shape(next)
  editor.select(place)
  choose(:reshape)
}
