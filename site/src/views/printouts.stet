// What the scale guide and the template both draw. The units are millimeters of paper.
import ../rules/curve { cells_per_unit }
import ../rules/gauge { Gauge, Mark }
import ../studio
import ./figure { Figure, y_of }

// This has to match the printed width in guide.css.
pub const page_width = 186.0

// The figure, with the picture's bottom left corner at the origin. `unit_size` is how long one of
// the board's units is on the paper.
pub view PrintedFigure(gauge: Gauge, unit_size: F64, ink_width: F64, children: view()) {
  (x, y) = (F64(gauge.profile.extent().from) / F64(cells_per_unit), y_of(gauge.profile.bottom()))

  <g
    transform="scale({unit_size}) translate({-x} {-y})"
    style.--ink-width="{ink_width / unit_size}px"
  >
    <Figure outlines={studio.outlines}>children()</Figure>
  </g>
}

// What follows a band's number in its label.
pub fn words_for(mark: Mark) -> Text {
  " {studio.money_text(mark.band.to)}{if mark.names.is_empty() { "" } else { " ★" }}"
}

// A printer that shrinks the page would spoil the scale, and this shows whether it has. The bar's
// left end is at `x` and `y`, and it has a tick 3 mm tall at each end.
pub view CheckBar(x: F64, y: F64) {
  (length, words) = if studio.design.unit == :cm { (50.0, "5 cm") } else { (50.8, "2 in") }

  <g class="check-bar">
    <path d="M{x} {y - 1.5}v3m0 -1.5h{length}m0 -1.5v3"/>
    <text x={x + length + 3.0} y={y}>
      "This bar is {words} long when the sheet is printed at 100%."
    </text>
  </g>
}
