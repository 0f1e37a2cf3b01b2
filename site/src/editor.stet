// What's selected on the board, and the drag that's under way.
import widgets/toasts
import ./rules/reshape { Grip }
import ./rules/shape { Point, Ring, Shape, max_points, min_points }
import ./rules/twins
import ./studio

// A press has to move this many pixels to be a drag, so that a shaky click changes nothing.
const drag_threshold = 3.0

pub data Selection { ring: Int, point: Int? = none }

// What was pressed. Pulling an `edge` adds a point there.
pub type Target = handle(Grip) | edge

// Where a pointer is on the board, which it may have left, and how many units a pixel is.
pub data Pointer { id: Int, x: F64, y: F64, pixel: F64 }

data Drag { start: Pointer, ring: Int, target: Target, has_moved: Bool = false }

pub var mirrors = true
var chosen: Selection? = Selection { ring: 0 }
var drag: Drag? = none

// Undo, or another tab, may have taken away what was chosen.
pub live selection: Selection? = still_there(@chosen, studio.shape)

fn still_there(wanted: Selection?, rings: Shape) -> Selection? {
  found = try wanted
  ring = try rings.get(found.ring)
  if found.point is some(index) and index < ring.points.size {
    found
  } else {
    Selection { ring: found.ring }
  }
}

pub fn toggle_mirror() { @mirrors = not @mirrors }

pub fn select(ring: Int, point: Int? = none) { @chosen = Selection { ring, point } }

pub fn deselect() { @chosen = none }

// The studio drops its draft at any other change, which ends a drag that began before that.
live current_drag: Drag? = if studio.has_draft { @drag } else { none }

pub fn grab(pointer: Pointer, ring: Int, target: Target) {
  if @current_drag is some(held) and held.start.id != pointer.id { return }
  select(ring, point: if target is :handle(:point(index)) { index } else { none })
  @drag = Drag { start: pointer, ring, target }
  studio.show_draft(studio.design.shape)
}

pub fn move(pointer: Pointer) {
  held = @current_drag else return
  if held.start.id != pointer.id { return }
  (dx, dy) = (pointer.x - held.start.x, pointer.y - held.start.y)
  if not held.has_moved and dx.hypot(dy) < drag_threshold * pointer.pixel { return }

  @drag = Drag { ..held, has_moved: true }
  var ring = copy studio.design.shape[held.ring]
  grip = take_hold(edit ring, held) else return cancel_drag()
  across = dx.round().to_int_clamped(-9999, 9999)
  down = dy.round().to_int_clamped(-9999, 9999)
  snapped = if @mirrors and grip is :whole { reshape.snapped(ring, across) } else { across }
  reshape.pull(edit ring, grip, snapped, down, @mirrors)
  studio.show_draft(with_ring(held.ring, ring))
}

fn take_hold(edit ring: Ring, held: Drag) -> Grip? {
  if held.target is :handle(grip) { return grip }
  (after, spot) = reshape.nearest_spot(ring, shape.nearest_point(held.start.x, held.start.y))
  index = try add_point_to(edit ring, after, spot)
  select(held.ring, point: index)
  :point(index)
}

pub fn release(pointer_id: Int) {
  if @current_drag?.start.id != pointer_id { return }
  @drag = none
  studio.set_shape(studio.shape)
}

pub fn cancel_drag() {
  @drag = none
  studio.show_draft(none)
}

pub fn escape() {
  if @current_drag is none { deselect() } else { cancel_drag() }
}

// A key that's held down makes one step for Undo.
pub fn nudge(index: Int, grip: Grip, dx: Int, dy: Int, is_repeat: Bool) {
  if @current_drag is not none { return }
  var ring = copy (studio.design.shape.get(index) else return)
  reshape.pull(edit ring, grip, dx, dy, @mirrors)
  next = with_ring(index, ring)
  studio.change(it => it.shape = next, continues: is_repeat)
}

pub fn toggle_corner() {
  (ring_index, index) = selected_point() else return
  var ring = copy studio.design.shape[ring_index]
  reshape.toggle_corner(edit ring, index, @mirrors)
  studio.set_shape(with_ring(ring_index, ring))
}

// Adds a point halfway from the selected one to the next.
pub fn add_point() {
  (ring_index, index) = selected_point() else return
  var ring = copy studio.design.shape[ring_index]
  added = add_point_to(edit ring, index, reshape.spot_along(ring, index, 0.5)) else return
  studio.set_shape(with_ring(ring_index, ring))
  select(ring_index, point: added)
}

pub fn delete_selected() {
  if @current_drag is not none { return }
  (ring_index, index) = selected_point() else return delete_ring()
  var ring = copy studio.design.shape[ring_index]
  if not reshape.remove_point(edit ring, index, @mirrors) {
    return toasts.show("An outline needs at least {min_points} points.")
  }

  studio.set_shape(with_ring(ring_index, ring))
  select(ring_index, point: min(index, ring.points.size - 1))
}

fn delete_ring() {
  index = @selection?.ring else return
  is_mirrored = @mirrors
  studio.change(it => twins.remove_ring(edit it.shape, index, is_mirrored))
  deselect()
}

// A drag may have added points, so until it ends their numbers aren't those of the saved shape.
fn selected_point() -> (Int, Int)? {
  if @current_drag is not none { return none }
  found = try still_there(@chosen, studio.design.shape)
  (found.ring, try found.point)
}

fn add_point_to(edit ring: Ring, after: Int, spot: Point) -> Int? {
  place = reshape.add_point(edit ring, after, spot, @mirrors)
  if place is none {
    toasts.show("An outline can have up to {max_points} points.")
  }

  place
}

fn with_ring(index: Int, ring: Ring) -> Shape {
  var next: Shape = copy studio.design.shape
  twins.replace_ring(edit next, index, ring, @mirrors)
  next
}
