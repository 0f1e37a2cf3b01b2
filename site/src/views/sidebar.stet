// The settings beside the picture.
import widgets/dialog
import ../editor
import ../rules/presets { Preset }
import ../pen
import ../rules/scan
import ../rules/shape { Shape }
import ../studio
import ./campaign { Campaign }
import ./figure { Thumbnail }
import ./milestones { Milestones }
import ./tracing { TracingButton }
import ./visibility { Visibility }

pub view Sidebar() {
  <aside class="sidebar" aria-label="Settings">
    <Presets/>
    <Campaign/>
    <Milestones/>
    <Visibility/>
  </aside>
}

action start_from(shape: Shape) {
  skip if running

  if presets.is_own_outline(studio.design.shape) {
    is_accepted = await dialog.confirm(
      "Replace your outline?",
      detail: "Your settings are kept. Undo can bring the outline back, but not after a reload.",
      accept: "Replace",
      is_destructive: true,
    )

    if not is_accepted { return }
  }

  studio.set_shape(shape)
  editor.select(0)
  pen.choose(if shape.is_empty() { :part } else { :reshape })
}

view Presets() {
  <section>
    <header>
      <h2>"Shape"</h2>
      <button class="link" on.click={start_from([])}>"Draw my own"</button>
      <TracingButton/>
    </header>
    <div class="presets">
      for preset in Preset.all {
        <button
          class="plain"
          aria-label={preset.label}
          data-tip={preset.label}
          on.click={start_from(preset.shape())}
        >
          <Thumbnail outlines={preset.shape().map(scan.outline_of)}/>
        </button>
      }
    </div>
  </section>
}
