// Saving the design to a file, and opening one.
import browser
import icons { Icon }
import json
import uploads
import widgets/toasts
import ../rules/design { Design }
import ../studio

// The largest design is well under this.
const max_file_size = 1_000_000

pub view FileButtons() {
  <uploads.FileButton
    class="ghost icon"
    aria-label="Open a design"
    data-tip="Open a design"
    accept=".json"
    multiple={false}
    on.files={for file in value { open(file) }}
  >
    <Icon name={icons.folder_open}/>
  </uploads.FileButton>
  <button
    class="ghost icon"
    aria-label="Save to a file"
    data-tip="Save to a file"
    on.click={save()}
  >
    <Icon name={icons.download}/>
  </button>
}

fn save() {
  Files.download(File([json.encode(studio.design)], "{studio.title}.json"))
}

action open(file: File) {
  restart if running

  text = if Files.size(file) <= max_file_size { await Files.read_text(file) } else { none }
  opened = json.try_decode<Design>(text else "")
    else return toasts.show("That file isn’t a design that was saved from this page.", kind: :error)

  studio.change(it => it = opened)
}
