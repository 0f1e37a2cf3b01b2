// The settings beside the picture.
import ../editor
import ../rules/presets { Preset }
import ../rules/scan
import ./campaign { Campaign }
import ./figure { Thumbnail }
import ./milestones { Milestones }

pub view Sidebar() {
  <aside class="sidebar" aria-label="Settings">
    <Presets/>
    <Campaign/>
    <Milestones/>
  </aside>
}

view Presets() {
  <section>
    <h2>"Start from a shape"</h2>
    <div class="presets">
      for preset in Preset.all {
        <button
          class="plain"
          aria-label={preset.label}
          data-tip={preset.label}
          on.click={editor.start_from(preset.shape())}
        >
          <Thumbnail outlines={preset.shape().map(scan.outline_of)}/>
        </button>
      }
    </div>
  </section>
}
