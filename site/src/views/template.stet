// The full-size template: a map, and then a sheet for each piece that needs one.
import icons { Icon }
import storage
import ../rules/cutting { Cutting }
import ../rules/gauge { Gauge }
import ../rules/paper { Paper, Piece }
import ../rules/template { Template, cut, max_sheets }
import ../studio
import ./sheet { SheetPage }
import ./sheet_map { MapPage }

// This belongs to the printer and not to the design, so files and Undo don't have it.
live kept_paper = storage.slot("paper", Paper.small)

// Below this, guide.css has room for only one column of sheets.
const narrow_query = "(max-width: 77rem)"

pub view FullSize(gauge: Gauge) {
  live paper = @kept_paper.value
  live found = cut(Cutting(gauge, @paper, studio.design.unit))

  <div class="print-bar">
    <label class="paper-choice">
      "Paper"
      <select value={@paper} on.change={@kept_paper.set(value)}>
        for choice in Paper.all { <option value={choice.name}>{choice.label}</option> }
      </select>
    </label>
    if @found is not none {
      <p>"Print at 100%, upright, on one side. Choose a piece on the map to see its sheet."</p>
      <button class="primary" on.click={Window.print()}>
        <Icon name={icons.printer}/>"Print the template"
      </button>
    }
  </div>
  if @found is some(template) {
    <Pages template={template} paper={@paper}/>
  } else {
    <TooLarge gauge={gauge} paper={@paper}/>
  }
}

// Every sheet is here for the printer, and the screen shows the one that's chosen.
view Pages(template: Template, paper: Paper) {
  var chosen: Piece? = none
  live shown = template.pieces.first_where(piece => piece == @chosen) else template.pieces[0]

  fn choose(piece: Piece) {
    @chosen = piece

    // In a narrow window, the sheet is under the map.
    if Window.matches_media(narrow_query) { Window.scroll_into_view("shown-sheet") }
  }

  <div class="sheets">
    <MapPage template={template} paper={paper} shown={@shown} on.choose={choose(value)}/>
    for piece in template.pieces key (piece.row, piece.column) {
      <SheetPage
        template={template}
        piece={piece}
        id={if piece == @shown { "shown-sheet" } else { none }}
      />
    }
  </div>
}

view TooLarge(gauge: Gauge, paper: Paper) {
  live larger = if paper == :large { none } else { cut(Cutting(gauge, :large, studio.design.unit)) }

  <div class="empty too-large" role="status">
    <p>
      "This gauge is too large for a template. It would take over {max_sheets} sheets of {paper.label}."
    </p>
    if @larger is some(template) {
      <p>
        "Choose {Paper.large.label}, where it takes {template.pieces.size.with_noun("sheet", "sheets")}."
      </p>
    } else {
      <p>"Use the scale guide, or make the gauge smaller on the Design tab."</p>
    }
  </div>
}
