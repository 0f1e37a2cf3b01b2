// The room round the board, on the Design tab and in the live show. It follows the window's size.
import ../rules/shape { board_size }

// How much room a picture gives its labels, in the board's units. On a phone the board is small, so
// its words and handles are drawn larger.
pub data Margin { width: Int, line_height: Int, shows_names: Bool = true, handle_scale: F64 = 1.0 }

const wide_margin = Margin { width: 520, line_height: 36 }
const narrow_margin = Margin { width: 340, line_height: 58, shows_names: false, handle_scale: 1.9 }

// This has to match the query in phone.css.
const phone_query = "(max-width: 40rem)"

var is_phone = Window.matches_media(phone_query)
pub live margin = if @is_phone { narrow_margin } else { wide_margin }

task follow_window {
  loop {
    await Window.wait_for(["resize"])
    @is_phone = Window.matches_media(phone_query)
  }
}

// The board, with a border for strokes and the top and bottom labels.
pub const border = 25
pub const picture_height = board_size + 2 * border

pub fn Margin.view_box(self) -> Text { "{-border} {-border} {@picture_width()} {picture_height}" }

pub fn Margin.picture_width(self) -> Int { border + board_size + @width }
