// The guide's scale drawing. Its units are millimeters of paper, and its origin is the shape's
// bottom left corner.
import ../rules/lengths { in_millimeters }
import ../rules/lettering { fitted }
import ../rules/plan { Plan }
import ../studio
import ./figure { Strip }
import ./printouts { CheckBar, PrintedFigure, page_width, words_for }

const ruler_width = 13.0
const labels_width = 41.0

// The check bar is this far under the drawing, clear of the ruler's numbers.
const check_bar_y = 14.5

pub view Blueprint(plan: Plan) {
  width = plan.on_paper(plan.wall_width())
  left = ruler_width + (page_width - ruler_width - labels_width - width) / 2.0
  top = in_millimeters(plan.frame_height()) + 4.0

  <svg
    class="blueprint"
    viewBox="{-left} {-top} {page_width} {top + 22.0}"
    role="img"
    aria-label="The scale drawing"
  >
    <Bands plan={plan}/>
    <Grid plan={plan}/>
    <Numbers plan={plan}/>
    <Callouts plan={plan}/>
    <CheckBar x={ruler_width - left} y={check_bar_y}/>
  </svg>
}

view Bands(plan: Plan) {
  size = plan.unit_size()

  <PrintedFigure gauge={plan.gauge} unit_size={size} ink_width={0.9}>
    for mark in plan.gauge.marks {
      <Strip
        class="band"
        class.odd={mark.number % 2 == 1}
        floor={mark.floor}
        level={mark.level}
        stroke-width={0.3 / size}
      />
    }
  </PrintedFigure>
}

view Grid(plan: Plan) {
  side = plan.square * studio.design.unit.length
  (width, height) = (plan.on_paper(plan.wall_width()), plan.on_paper(plan.gauge.height))

  <g class="grid">
    for row in 0..=plan.gauge.height / side {
      y = -plan.on_paper(row * side)
      <path d="M-1.5 {y}H{width}"/>
      <text class="up" x="-2.5" y={y}>"{row * plan.square}"</text>
    }
    for column in 0..=plan.wall_width() / side {
      x = plan.on_paper(column * side)
      <path d="M{x} 1.5V{-height}"/>
      <text class="across" x={x} y="4">"{column * plan.square}"</text>
    }
  </g>
}

view Numbers(plan: Plan) {
  for mark in plan.gauge.marks {
    for i, spot in plan.number_spots(mark) key i {
      <text class="band-number" x={spot.0} y={-spot.1}>"{mark.number}"</text>
    }
  }
}

view Callouts(plan: Plan) {
  width = plan.on_paper(plan.wall_width())
  rises = plan.label_rises()

  for index, mark in plan.gauge.marks {
    start = plan.across_to(plan.gauge.right_end(mark.band.to))
    y = -in_millimeters(rises[index])
    words = words_for(mark)
    <g class="callout">
      <path d="M{start} {-plan.rise_to(mark.level)}H{width + 2.0}L{width + 8.0} {y}h2"/>
      <circle cx={width + 12.2} cy={y} r="2.2"/>
      <text class="ordinal" x={width + 12.2} y={y}>"{mark.number}"</text>
      <text x={width + 15.0} y={y} font-size={fitted(3.2, words, 26)}>{words}</text>
    </g>
  }
}
