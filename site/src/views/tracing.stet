// A picture to trace, such as a mascot or a logo. It's only a guide, and isn't saved.
import uploads
import widgets/toasts
import ../rules/shape { board_size }

var picture: File? = none

pub view TracingButton() {
  if @picture is none {
    <uploads.FileButton
      class="link"
      accept="image/*"
      multiple={false}
      on.files={@picture = value.first()}
    >
      "Trace a picture"
    </uploads.FileButton>
  } else {
    <button class="link" on.click={@picture = none}>"Stop tracing"</button>
  }
}

// This goes in the board's <svg>, over the figure.
pub view Tracing() {
  file = @picture else return

  <foreignObject class="tracing" width={board_size} height={board_size}>
    <img file={file} alt="The picture to trace" on.error={give_up()}/>
  </foreignObject>
}

fn give_up() {
  @picture = none
  toasts.show("That file couldn’t be shown as a picture.", kind: :error)
}
