// The picture that's edited, which turns the pointer's events into places on the board.
import extra/zoomable { Zoomable }
import ../editor { Pointer, Target }
import ../pen
import ../rules/money { Money }
import ../rules/shape { board_size }
import ../studio
import ./double_clicks { is_echo }
import ./figure { Figure, Strip }
import ./framing { border, picture_height }
import ./handles { Handles }
import ./marks { Labels, MarkLines }
import ./tracing { Tracing }
import ./visibility { Stripes }

pub view Board(raised: Money) {
  var zoom = zoomable.Zoom.new()

  // A handle says that it was pressed, and then the event bubbles up to where it can be measured.
  var pressed: (Int, Target)? = none

  // Whether the latest press was meant for a dialog that has just gone.
  var is_stray = false

  fn press(event: PointerEvent) {
    target = @pressed.take()
    if event.button != 0 { return }
    @is_stray = is_echo(event)
    if @is_stray { return event.stop_propagation() }
    if pen.tool != :reshape {
      pen.put_down(pointer_of(event))
    } else if target is some((ring, what)) {
      editor.grab(pointer_of(event), ring, what)
    } else {
      // Only a press on the empty board reaches the frame, to pan it.
      return editor.deselect()
    }

    event.stop_propagation()
  }

  <div
    class="board light"
    style.--aspect="{F64(framing.margin.picture_width()) / F64(picture_height)}"
  >
    <Zoomable label="Board" fills zoom={edit @zoom} most={6.0}>
      <svg
        id="board"
        viewBox={framing.margin.view_box()}
        class.drawing={pen.tool != :reshape}
        role="group"
        aria-label="The gauge"
        on.pointerdown={press(event)}
        on.pointermove={
          editor.move(pointer_of(event))
          pen.move(pointer_of(event))
        }
        on.pointerup={
          editor.release(event.id)
          pen.lift(event.id)
        }
        on.pointercancel={
          editor.cancel_drag()
          pen.drop_stroke()
        }
        on.dblclick={if not @is_stray { editor.toggle_corner() }}
      >
        <Picture raised={raised}/>
        <Tracing/>
        if pen.tool == :reshape {
          <Handles scale={framing.margin.handle_scale / @zoom.scale} on.press={@pressed = value}/>
        } else {
          <Sketch/>
        }
      </svg>
    </Zoomable>
    if studio.gauge is none and pen.stroke is none {
      <p class="nothing">"There’s nothing to fill yet. Draw a part, or start from a shape."</p>
    }
  </div>
}

fn pointer_of(event: PointerEvent) -> Pointer {
  pixel = F64(framing.margin.picture_width()) / max(event.width, 1.0)
  Pointer {
    id: event.id,
    x: event.x * pixel - F64(border),
    y: event.y * pixel - F64(border),
    pixel,
  }
}

view Sketch() {
  <rect class="sheet" width={board_size} height={board_size}/>
  if pen.stroke is some(stroke) {
    <polyline class="stroke" points={stroke.points.map(point => "{point.x},{point.y}").join(" ")}/>
  }
}

view Picture(raised: Money) {
  <Figure outlines={studio.outlines}>
    if studio.gauge is some(gauge) {
      <Strip class="paint" floor={0} level={gauge.level_for(raised)}/>
      <Stripes gauge={gauge}/>
      <MarkLines gauge={gauge}/>
    }
  </Figure>
  if studio.gauge is some(gauge) {
    <Labels gauge={gauge} raised={raised}/>
  }
}
