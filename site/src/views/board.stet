// The picture that's edited, which turns the pointer's events into places on the board.
import extra/zoomable { Zoomable }
import ../editor { Pointer, Target }
import ../rules/money { Money }
import ../studio
import ./figure { Figure, Strip }
import ./handles { Handles }
import ./marks { Labels, MarkLines, border }

pub view Board(raised: Money) {
  var zoom = zoomable.Zoom.new()

  // A handle says that it was pressed, and then the event bubbles up to where it can be measured.
  var pressed: (Int, Target)? = none

  fn press(event: PointerEvent) {
    target = @pressed.take()
    if event.button != 0 { return }
    (ring, what) = target else return editor.deselect()

    // Only a press on the empty board reaches the frame, to pan it.
    event.stop_propagation()
    editor.grab(pointer_of(event), ring, what)
  }

  <div class="board">
    <Zoomable label="Board" fills zoom={edit @zoom} most={6.0}>
      <svg
        id="board"
        viewBox={marks.wide_margin.view_box()}
        role="group"
        aria-label="The gauge"
        on.pointerdown={press(event)}
        on.pointermove={editor.move(pointer_of(event))}
        on.pointerup={editor.release(event.id)}
        on.pointercancel={editor.cancel_drag()}
        on.dblclick={editor.toggle_corner()}
      >
        <Picture raised={raised}/>
        <Handles scale={1.0 / @zoom.scale} on.press={@pressed = value}/>
      </svg>
    </Zoomable>
  </div>
}

fn pointer_of(event: PointerEvent) -> Pointer {
  pixel = F64(marks.wide_margin.picture_width()) / max(event.width, 1.0)
  Pointer {
    id: event.id,
    x: event.x * pixel - F64(border),
    y: event.y * pixel - F64(border),
    pixel,
  }
}

view Picture(raised: Money) {
  if studio.gauge is some(gauge) {
    <Labels gauge={gauge} margin={marks.wide_margin} raised={raised}/>
  }
  <Figure outlines={studio.outlines}>
    if studio.gauge is some(gauge) {
      <Strip class="paint" floor={0} level={gauge.level_for(raised)}/>
      <MarkLines gauge={gauge}/>
    }
  </Figure>
}
