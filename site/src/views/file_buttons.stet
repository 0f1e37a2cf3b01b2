// Saving the design to a file, and opening one.
import browser
import icons { Icon }
import json
import uploads
import widgets/dialog
import widgets/toasts
import ../rules/design { Design }
import ../rules/presets
import ../studio

// The largest design is well under this.
const max_file_size = 1_000_000

pub view FileButtons() {
  <uploads.FileButton
    class="ghost icon"
    aria-label="Open a design"
    data-tip="Open a design"
    accept=".json"
    multiple={false}
    on.files={for file in value { open(file) }}
  >
    <Icon name={icons.folder_open}/>
  </uploads.FileButton>
  <button
    class="ghost icon"
    aria-label="Save to a file"
    data-tip="Save to a file"
    on.click={save()}
  >
    <Icon name={icons.download}/>
  </button>
}

fn save() {
  Files.download(File([json.encode(studio.design)], "{studio.title}.json"))
}

action open(file: File) {
  restart if running

  text = if Files.size(file) <= max_file_size { await Files.read_text(file) } else { none }
  opened = json.try_decode<Design>(text else "")
    else return toasts.show("That file isn’t a design that was saved from this page.", kind: :error)

  if presets.is_own_design(studio.design, opened) {
    is_accepted = await dialog.confirm(
      "Replace your whole design?",
      detail: "That includes its outline, goal and milestones. Undo can bring it back, but not after a reload.",
      accept: "Replace",
      is_destructive: true,
    )

    if not is_accepted { return }
  }

  studio.change(it => it = opened)
}
