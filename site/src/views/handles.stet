// The things on the board that can be pressed, dragged, or moved with the arrow keys.
import ../editor { Selection, Target }
import ../rules/reshape { Grip }
import ../rules/shape { Ring, board_size }
import ../studio
import ./figure { path_of }

// `scale` keeps the handles the same size on the screen, however far the board is zoomed.
pub view Handles(scale: F64, on.press: (Int, Target)) {
  // Small rings go on top, so that each can be reached. The order holds still during a drag.
  live order = studio.design.shape.sorted_indexes((a, b) => extent(a) > extent(b))

  <g class="handles" style.--line="{3.0 * scale}px">
    if editor.mirrors {
      <line class="mirror" x1={board_size / 2} y1="0" x2={board_size / 2} y2={board_size}/>
    }
    for index in @order {
      <Body index={index} scale={scale} on.press={on.press((index, value))}/>
    }
    if editor.selection is some(selection) {
      <Selected selection={selection} scale={scale} on.press={on.press((selection.ring, value))}/>
    }
  </g>
}

fn extent(ring: Ring) -> Int { ring.bounds().width() * ring.bounds().height() }

pub fn ring_name(index: Int) -> Text {
  is_hole = studio.shape.get(index)?.is_hole == true
  number = studio.shape.first_items(index).count(ring => ring.is_hole == is_hole) + 1
  "{if is_hole { "Hole" } else { "Part" }} {number}"
}

view Body(index: Int, scale: F64, on.press: Target) {
  ring = studio.shape.get(index) else return
  path = path_of(studio.outlines[index])

  // A small ring has a thin edge, which leaves some of it to move it by.
  edge_width =
    min(24.0 * scale, F64(min(ring.bounds().width(), ring.bounds().height())) / 4.0 + 2.0)

  <g class="ring">
    <path
      class="body"
      d={path}
      tabindex="0"
      role="button"
      aria-label={ring_name(index)}
      on.pointerdown={on.press(:handle(:whole))}
      on.keydown={press_key(event, index, :whole)}
    />
    <path class="edge" d={path} stroke-width={edge_width} on.pointerdown={on.press(:edge)}/>
  </g>
}

view Selected(selection: Selection, scale: F64, on.press: Target) {
  ring = studio.shape.get(selection.ring) else return
  bounds = ring.bounds()
  radius = (F64(max(bounds.width(), bounds.height())) / 8.0).clamp(5.0 * scale, 11.0 * scale)

  <path class="selected" d={path_of(studio.outlines[selection.ring])}/>
  <g
    class="resizer"
    transform="translate({bounds.right} {bounds.bottom}) scale({scale})"
    tabindex="0"
    role="button"
    aria-label="Resize"
    on.pointerdown={on.press(:handle(:size))}
    on.keydown={press_key(event, selection.ring, :size)}
  >
    <circle cx="22" cy="22" r="17"/>
    <path d="M15 15L29 29M15 23V15H23M29 21V29H21"/>
  </g>
  for index, point in ring.points key index {
    <g
      class="point"
      class.current={selection.point == index}
      transform="translate({point.x} {point.y})"
      tabindex="0"
      role="button"
      aria-label="Point {index + 1}"
      on.pointerdown={on.press(:handle(:point(index)))}
      on.keydown={press_key(event, selection.ring, :point(index))}
    >
      <circle class="reach" r={radius * 1.9}/>
      <rect
        x={-radius}
        y={-radius}
        width={2.0 * radius}
        height={2.0 * radius}
        rx={if point.is_corner { 0.0 } else { radius }}
      />
    </g>
  }
}

// A key acts on the handle that has the focus, which Tab may have moved off the selection.
fn press_key(key: KeyEvent, ring: Int, grip: Grip) {
  step = if key.shift { 25 } else if key.alt { 1 } else { 5 }
  (dx, dy) = match key.key {
    "ArrowLeft" => (-step, 0)
    "ArrowRight" => (step, 0)
    "ArrowUp" => (0, -step)
    "ArrowDown" => (0, step)
    "Enter" | " " | "Delete" | "Backspace" => (0, 0)
    else => return
  }

  key.prevent_default()
  key.stop_propagation()

  // A held Delete would go on to whichever handle takes the place of this one.
  deletes = key.key is "Delete" | "Backspace"
  if deletes and key.repeat { return }
  editor.select(ring, point: if grip is :point(index) { index } else { none })
  if deletes { return editor.delete_selected() }
  editor.nudge(ring, grip, dx, dy, key.repeat)
}
