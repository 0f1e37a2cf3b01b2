// The tools above the board, and what can be done with the selection.
import icons { Icon }
import ../editor { Selection }
import ../pen { Tool }
import ../studio
import ./double_clicks { RemoveButton }
import ./handles { ring_name }

pub view Toolbar() {
  <div class="toolbar">
    <div class="segmented" role="group" aria-label="Tool">
      for tool in Tool.all {
        <button aria-pressed={tool == pen.tool} on.click={pen.choose(tool)}>
          <Icon name={icon_of(tool)}/>{tool.label}
        </button>
      }
    </div>
    <button
      class="ghost small"
      aria-pressed={editor.mirrors}
      data-tip="Change both sides at once"
      on.click={editor.toggle_mirror()}
    >
      <Icon name={icons.flip_horizontal_2}/>"Mirror"
    </button>
    <div class="selection" tabindex="-1">
      if pen.tool != :reshape {
        <button class="ghost small" on.click={pen.tap_middle()}>"Add a circle"</button>
      } else if editor.selection is some(selection) {
        <SelectionButtons selection={selection}/>
      }
    </div>
  </div>
}

table icon_of(tool: Tool) -> icons.Drawing {
  :reshape => icons.mouse_pointer_2
  :part    => icons.pencil
  :hole    => icons.scissors
}

view SelectionButtons(selection: Selection) {
  ring = studio.shape.get(selection.ring) else return

  if selection.point is some(index) {
    is_corner = ring.points.get(index)?.is_corner == true
    <button class="ghost small" on.click={editor.toggle_corner()}>
      if is_corner { "Make smooth" } else { "Make sharp" }
    </button>
    <button class="ghost small" on.click={editor.add_point()}>"Add point"</button>
    <RemoveButton class="ghost small" on.remove={editor.delete_selected()}>
      <Icon name={icons.trash_2}/>"Delete point"
    </RemoveButton>
  } else {
    <RemoveButton class="ghost small" on.remove={editor.delete_selected()}>
      <Icon name={icons.trash_2}/>"Delete {ring_name(selection.ring).lower_ascii()}"
    </RemoveButton>
  }
}
