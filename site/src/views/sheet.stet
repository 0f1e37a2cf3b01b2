// One sheet of the template. Its units are millimeters, and its origin is the piece's bottom left
// corner.
import ../rules/callouts { Callout, callouts_on }
import ../rules/gauge { Mark }
import ../rules/geometry { Segment, Spot }
import ../rules/lengths { in_hundredths, in_millimeters }
import ../rules/lettering { ems_of, fitted }
import ../rules/paper { Piece, Side }
import ../rules/ruling
import ../rules/template { Template }
import ../studio
import ./printouts { CheckBar, words_for }

// The room round the piece. Within the page's margins, Letter has 17.4 mm to spare in height, A3
// has 17, and Tabloid has 3.4 in width.
const head = 8.3
const foot = 7.9
const beside = 1.0

// The check bar is this far under the piece, below the neighbors' names and inside the foot.
const check_bar_y = 6.0

const words_size = 3.0

// A label is a number in a dot, and then its words.
const dot_radius = 2.2

pub view SheetPage(template: Template, piece: Piece, ...article) {
  (width, height) =
    (in_millimeters(template.cutting.width), in_millimeters(template.cutting.height))

  <article class="paper light sheet-page" style.--width="{width + 2.0 * beside}mm" ...>
    <svg
      viewBox="{-beside} {-height - head} {width + 2.0 * beside} {height + head + foot}"
      role="img"
      aria-label="Sheet {piece.name()}"
    >
      <rect class="trim" y={-height} width={width} height={height}/>
      <Drawing template={template} piece={piece}/>
      <Heading template={template} piece={piece}/>
      <Neighbors template={template} piece={piece}/>
      <CheckBar x={0.0} y={check_bar_y}/>
    </svg>
  </article>
}

view Drawing(template: Template, piece: Piece) {
  cutting = template.cutting
  lines = ruling.lines_on(cutting, piece)
  numerals = ruling.numerals_on(cutting, piece)
  outline = template.linework.outline(piece)
  ems = lines.map(line => ems_of(words_for(line.mark))).max() else 0.0
  label_width = 3.0 * dot_radius + ems * words_size
  callouts = callouts_on(cutting, piece, lines, in_hundredths(label_width), numerals, outline)

  <path class="hatching" d={path_through(template.linework.hatching(piece))}/>
  for line in lines key line.mark.number {
    for i, span in line.spans key i {
      stretch = ruling.stretch_on(cutting, piece, span)
      <path
        class="band-line"
        d="M{in_millimeters(stretch.from)} {-in_millimeters(line.rise)}H{in_millimeters(stretch.to)}"
      />
    }
  }
  for callout in callouts key callout.line.mark.number {
    <g class="leader">
      <path d={path_through([callout.leader])}/>
      <circle cx={callout.leader.to.x} cy={-callout.leader.to.y} r="0.4"/>
    </g>
  }
  for callout in callouts key callout.line.mark.number {
    <LineLabel callout={callout} width={label_width}/>
  }
  <path class="outline" d={path_through(outline)}/>
  for i, numeral in numerals key i {
    <text class="band-number" x={in_millimeters(numeral.across)} y={-in_millimeters(numeral.rise)}>
      "{numeral.number}"
    </text>
  }
}

view LineLabel(callout: Callout, width: F64) {
  mark = callout.line.mark

  <g
    class="line-label"
    transform="translate({in_millimeters(callout.left)} {-in_millimeters(callout.rise)})"
  >
    <rect y={-dot_radius} width={width} height={2.0 * dot_radius} rx={dot_radius}/>
    <circle cx={dot_radius} r={dot_radius}/>
    <text class="ordinal" x={dot_radius}>"{mark.number}"</text>
    <text x={2.0 * dot_radius} font-size={words_size}>{words_for(mark)}</text>
  </g>
}

fn path_through(segments: [Segment]) -> Text {
  segments.map(it => "M{written(it.from)}L{written(it.to)}").join("")
}

fn written(spot: Spot) -> Text { "{spot.x.to_fixed(2)} {(-spot.y).to_fixed(2)}" }

view Heading(template: Template, piece: Piece) {
  (cutting, unit) = (template.cutting, studio.design.unit)
  (right, top) = (in_millimeters(cutting.width), -in_millimeters(cutting.height))
  title = "{studio.title} · {unit.write(cutting.gauge.height)} tall"

  <text class="sheet-name" y={top - 4.2}>{piece.name()}</text>
  <text class="title" x={right} y={top - 6.1} font-size={fitted(words_size, title, 135)}>
    {title}
  </text>
  <text class="corner" x={right} y={top - 2.3} font-size={words_size}>
    "{unit.write(piece.column * cutting.width)} across, {unit.write(piece.row * cutting.height)} up"
  </text>
}

// The sides have no room for words, so their neighbors are named under the bottom corners.
view Neighbors(template: Template, piece: Piece) {
  (right, top) = (in_millimeters(template.cutting.width), -in_millimeters(template.cutting.height))

  for side in Side.all {
    next = template.neighbor(piece, side) else continue
    words = "{side.label}: {next.name()}"
    (x, y, text) = match side {
      :above => (right / 2.0, top - 2.3, "↑ {words}")
      :left => (0.0, 2.4, "← {words}")
      :below => (right / 2.0, 2.4, "↓ {words}")
      :right => (right, 2.4, "{words} →")
    }

    <text class="neighbor {side.name}" x={x} y={y} font-size={words_size}>{text}</text>
  }
}
