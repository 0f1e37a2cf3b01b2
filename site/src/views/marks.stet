// The lines across a figure, and their labels to the right of the board.
import ../rules/curve { cells_per_unit }
import ../rules/gauge { Gauge, Label }
import ../rules/lettering { cut_off, ems_of, fitted }
import ../rules/money { Money }
import ../rules/profile { Level, levels_per_row }
import ../rules/shape { board_size }
import ../studio
import ./figure { y_of }
import ./framing

const elbow_x = board_size + 50
const words_x = elbow_x + 14

// Names shrink to this much of their amount's size, and no further.
const least_name_percent = 60.0

pub view MarkLines(gauge: Gauge) {
  for mark in gauge.marks {
    y = y_of(mark.level)
    <line
      class="mark"
      class.milestone={not mark.names.is_empty()}
      x1="0"
      y1={y}
      x2={board_size}
      y2={y}
    />
  }
}

// These go after the Figure, whose holes would cover a leader that crosses them.
pub view Labels(gauge: Gauge, raised: Money) {
  live room = Level(framing.margin.line_height * levels_per_row)
  live font_size = 0.74 * F64(gauge.label_gap(@room)) / F64(levels_per_row)

  <g>
    for label in gauge.labels(@room) key label.mark.number {
      mark = label.mark
      <g
        class="label"
        class.milestone={not mark.names.is_empty()}
        class.reached={raised >= mark.band.to}
      >
        <Leader gauge={gauge} label={label}/>
        <Words label={label} font_size={@font_size}/>
      </g>
    }
  </g>
}

// Runs from the right end of a mark to wherever its label has gone.
view Leader(gauge: Gauge, label: Label) {
  edge = gauge.right_end(label.mark.band.to)
  (from, to) = (y_of(label.mark.level), y_of(label.level))

  <path
    class="leader"
    d="M{edge / cells_per_unit} {from}H{board_size}L{elbow_x - 10} {to}H{elbow_x + 5}"
  />
}

// The amount is sized as if it had no names, and they get the room that's left.
view Words(label: Label, font_size: F64) {
  amount = studio.money_text(label.mark.band.to)
  width = board_size + framing.margin.width - words_x
  size = fitted(font_size, amount, width)

  <text x={words_x} y={y_of(label.level)} font-size={size}>
    <tspan class="amount">{amount}</tspan>
    if not label.mark.names.is_empty() {
      <Names names={label.mark.names} amount_size={size} room={F64(width) - size * ems_of(amount)}/>
    }
  </text>
}

view Names(names: [Text], amount_size: F64, room: F64) {
  words = if framing.margin.shows_names { " {names.join(" · ")}" } else { " ★" }

  // Sizes are in tenths, and each limit is rounded to its safe side.
  least = (amount_size * least_name_percent / 10.0).ceil() / 10.0
  most = (10.0 * room / ems_of(words)).floor() / 10.0

  if least <= most {
    <tspan class="name" font-size={min(most, amount_size)}>{words}</tspan>
  } else if framing.margin.shows_names {
    <tspan class="name" font-size={least}>{cut_off(words, room / least)}</tspan>
  } else {
    // A star can't be cut off, so it goes in front of an amount that leaves it no room.
    <tspan class="name" x={F64(words_x) - least * ems_of(words)} font-size={least}>{words}</tspan>
  }
}
