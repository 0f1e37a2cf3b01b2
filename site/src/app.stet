import icons { Icon }
import widgets/dialog
import widgets/shortcuts { Command }
import widgets/tabs
import widgets/toasts
import widgets/tooltips
import ./editor
import ./gifts
import ./pen
import ./studio
import ./undo_keys
import ./views/double_clicks { EchoGuard }
import ./views/file_buttons { FileButtons }
import ./views/guide { Guide }
import ./views/show { Show }
import ./views/sidebar { Sidebar }
import ./views/stage { Stage }

table Screen | label: Str {
  design     | "Design"
  guide      | "Painting guide"
  show       | "Live show"
}

type Shortcut = cancel | delete

const commands = [
  Command { id: Shortcut.cancel, label: "Let go", keys: "escape" },
  Command { id: Shortcut.delete, label: "Delete", keys: "delete" },
  Command { id: Shortcut.delete, label: "Delete", keys: "backspace" },
]

var screen = Screen.design
var is_presenting = false
var listener = shortcuts.Listener()

fn go_to(next: Screen) {
  @screen = next
  @is_presenting = false

  // The board goes away, and won't hear that the pointer was let go.
  editor.cancel_drag()
  pen.drop_stroke()
}

fn press(key: KeyEvent) {
  if key.key == "Escape" { @is_presenting = false }
  if @screen != :design { return }
  if not key.in_text_field and undo_keys.step_for(key) is some(step) {
    return undo_keys.apply(step)
  }

  shortcut = @listener.press(key, commands) else return
  match shortcut {
    :cancel => if pen.tool == :reshape { editor.escape() } else { pen.choose(:reshape) }
    :delete => if not key.repeat { editor.delete_selected() }
  }
}

view Page() {
  <div class="app" style.--paint={studio.design.paint.color} on.keydown={press(event)}>
    <header class="top-bar" hidden={@is_presenting and studio.gauge is not none}>
      <h1><Icon name={icons.heart}/>"Shape That Fills"</h1>
      <tabs.Tabs
        id="screens"
        aria-label="Screens"
        items={Screen.all}
        selected={@screen}
        on.select={go_to(value)}
      >
        view label(screen) { {screen.label} }
      </tabs.Tabs>
      <p class="motto">"Half the money colors half the picture."</p>
      <div class="actions">
        if @screen == :design { <HistoryButtons/><FileButtons/> }
      </div>
    </header>
    <main><tabs.Panel id="screens"><CurrentScreen/></tabs.Panel></main>
    <EchoGuard><dialog.ConfirmDialog/></EchoGuard>
    <toasts.ToastList/>
    <tooltips.Tooltips/>
  </div>
}

view CurrentScreen() {
  if @screen == :design {
    <div class="workshop"><Stage/><Sidebar/></div>
  } else if studio.gauge is some(gauge) {
    if @screen == :guide {
      <Guide gauge={gauge}/>
    } else if not gifts.is_loading {
      <Show gauge={gauge} is_presenting={edit @is_presenting}/>
    }
  } else {
    <div class="empty">
      <p>"There’s nothing to fill yet."</p>
      <button on.click={go_to(:design)}>"Draw a shape"</button>
    </div>
  }
}

view HistoryButtons() {
  <button
    class="ghost icon"
    aria-label="Undo"
    data-tip="Undo"
    disabled={not studio.can_undo}
    on.click={studio.step_back()}
  >
    <Icon name={icons.undo_2}/>
  </button>
  <button
    class="ghost icon"
    aria-label="Redo"
    data-tip="Redo"
    disabled={not studio.can_redo}
    on.click={studio.step_forward()}
  >
    <Icon name={icons.redo_2}/>
  </button>
}
