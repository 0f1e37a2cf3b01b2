// The template's first page, which shows where each sheet goes. The drawing's units are millimeters
// of paper, and its origin is the picture's bottom left corner.
import ../rules/cutting { Cutting }
import ../rules/lengths { round_number }
import ../rules/paper { Paper, Piece, column_name, row_name }
import ../rules/profile { levels_per_row }
import ../rules/template { Template }
import ../studio
import ./printouts { PrintedFigure, page_width }

// With the longest title and the instructions, a map this large fits on both A4 and Letter.
const max_width = 168.0
const max_height = 150.0

// Names shrink with the pieces, until only some of them are written.
const name_size = 3.4
const least_name_size = 1.8
const letter_ems = 0.9

// A piece's size on the map.
data Tile { width: F64, height: F64 }

fn tile_for(cutting: Cutting) -> Tile {
  shape = F64(cutting.height) / F64(cutting.width)
  width = min(max_width / F64(cutting.columns), max_height / F64(cutting.rows) / shape)
  Tile { width, height: width * shape }
}

fn Tile.path_of(self, piece: Piece) -> Text {
  "M{F64(piece.column) * @width} {F64(-piece.row) * @height}h{@width}v{-@height}h{-@width}z"
}

pub view MapPage(template: Template, paper: Paper, shown: Piece, on.choose: Piece) {
  (cutting, unit) = (template.cutting, studio.design.unit)

  <article class="paper light map-page">
    <h2>{studio.title}</h2>
    <dl class="facts">
      <div><dt>"Height"</dt><dd>{unit.write(cutting.gauge.height)}</dd></div>
      <div><dt>"Paper"</dt><dd>{paper.label}</dd></div>
      <div>
        <dt>"Each piece"</dt><dd>"{unit.write(cutting.width)} × {unit.write(cutting.height)}"</dd>
      </div>
      <div>
        <dt>"After this map"</dt><dd>{template.pieces.size.with_noun("sheet", "sheets")}</dd>
      </div>
    </dl>
    <SheetMap template={template} shown={shown} on.choose={on.choose(value)}/>
    <ol>
      <li>"Measure the check bar on a sheet, and then trim each one along its blue border."</li>
      <li>
        "Tape them edge to edge as on this map, from the bottom row up. Gray pieces have no paint and no sheet, so leave their places empty."
      </li>
      <li>
        "Hang them with the rows level. Each sheet gives its corner’s place, from the map’s bottom left corner."
      </li>
      <li>
        "Trace the solid black lines, and nothing blue. White is painted, and hatching stays bare."
      </li>
    </ol>
  </article>
}

view SheetMap(template: Template, shown: Piece, on.choose: Piece) {
  cutting = template.cutting
  tile = tile_for(cutting)
  (width, height) = (tile.width * F64(cutting.columns), tile.height * F64(cutting.rows))
  unit_size = tile.height * F64(cutting.up.step * levels_per_row) / F64(cutting.up.side)
  printed = template.pieces.map(piece => tile.path_of(piece)).join("")

  <svg
    class="map"
    viewBox="{(width - page_width) / 2.0} {-height - 2.0} {page_width} {height + 10.0}"
    role="group"
    aria-label="The map of the sheets"
  >
    <PrintedFigure gauge={cutting.gauge} unit_size={unit_size} ink_width={0.7}></PrintedFigure>
    <path class="left-out" d="M0 0h{width}v{-height}h{-width}z{printed}"/>
    <Rulers cutting={cutting} tile={tile}/>
    for piece in template.pieces key (piece.row, piece.column) {
      <MapPiece
        piece={piece}
        tile={tile}
        aria-pressed={piece == shown}
        on.click={on.choose(piece)}
        on.keydown.enter.prevent={on.choose(piece)}
        on.keydown.space.prevent={on.choose(piece)}
        on.keydown={move_focus(event, template.pieces, piece)}
      />
    }
  </svg>
}

// An arrow key goes to the next printed piece that way, past any that are left out.
fn move_focus(key: KeyEvent, pieces: [Piece], from: Piece) {
  next = match key.key {
    "ArrowLeft" => pieces.find_last_where(it => it.row == from.row and it.column < from.column)
    "ArrowRight" => pieces.find_where(it => it.row == from.row and it.column > from.column)
    "ArrowDown" => pieces.find_last_where(it => it.column == from.column and it.row < from.row)
    "ArrowUp" => pieces.find_where(it => it.column == from.column and it.row > from.row)
    else => return
  }

  key.prevent_default()
  Window.focus_match(".map .piece", next else return)
}

view Rulers(cutting: Cutting, tile: Tile) {
  (width, height) = (tile.width * F64(cutting.columns), tile.height * F64(cutting.rows))
  (row_size, rows_apart) = names_in(tile.height, 1.2)
  (column_size, columns_apart) =
    names_in(tile.width, letter_ems * F64(column_name(cutting.columns - 1).size) + 0.2)

  <g class="rulers">
    for row in 0..cutting.rows by rows_apart {
      y = F64(-row) * tile.height
      <path d="M0 {y}H{width}"/>
      <text class="row-name" x="-1.5" y={y - tile.height / 2.0} font-size={row_size}>
        {row_name(row)}
      </text>
    }
    for column in 0..cutting.columns by columns_apart {
      x = F64(column) * tile.width
      <path d="M{x} 0V{-height}"/>
      <text class="column-name" x={x + tile.width / 2.0} y="3.5" font-size={column_size}>
        {column_name(column)}
      </text>
    }
  </g>
}

// The size of names that each take `ems`, and how many pieces there are from one to the next.
fn names_in(room: F64, ems: F64) -> (F64, Int) {
  apart = round_number((least_name_size * ems / room).ceil().to_int_clamped())
  (min(name_size, F64(apart) * room / ems), apart)
}

view MapPiece(piece: Piece, tile: Tile, ...g) {
  size = min(name_size, tile.width / (letter_ems * F64(piece.name().size)))

  <g class="piece" tabindex="0" role="button" aria-label="Sheet {piece.name()}" ...>
    <path d={tile.path_of(piece)}/>
    if size >= least_name_size {
      <text
        x={(F64(piece.column) + 0.5) * tile.width}
        y={-(F64(piece.row) + 0.5) * tile.height}
        font-size={size}
      >
        {piece.name()}
      </text>
    }
  </g>
}
