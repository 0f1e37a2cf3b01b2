// Changes to a whole shape. With `mirrors`, rings that are each other's image change together.
import ./shape { Ring, Shape, board_size, max_rings }

pub fn replace_ring(edit shape: Shape, index: Int, take ring: Ring, mirrors: Bool) {
  if mirrors and twin_of(shape, index) is some(twin) { shape[twin] = ring.mirrored() }
  shape[index] = ring
}

pub fn remove_ring(edit shape: Shape, index: Int, mirrors: Bool) {
  twin = if mirrors { twin_of(shape, index) } else { none }
  var kept = List<Ring>()
  for i, ring in shape {
    if i != index and i != twin { kept.push(ring) }
  }

  shape = kept
}

// A ring that's all on one side gets a twin. Returns its place, or none if the shape is full.
pub fn add_ring(edit shape: Shape, take ring: Ring, mirrors: Bool) -> Int? {
  bounds = ring.bounds()
  is_on_one_side = bounds.right <= board_size / 2 or bounds.left >= board_size / 2
  added: List<Ring> = if mirrors and is_on_one_side { [ring, ring.mirrored()] } else { [ring] }
  place = shape.size
  if place + added.size > max_rings { return none }
  shape = shape + added
  place
}

fn twin_of(shape: Shape, index: Int) -> Int? {
  image = shape[index].mirrored()
  for i, ring in shape {
    if i != index and ring == image { return i }
  }

  none
}
