// Draws a shape in an <svg> whose units are the board's.
import ../rules/curve { cells_per_unit }
import ../rules/profile { Level, levels_per_row, top_level }
import ../rules/scan { Outline }
import ../rules/shape { board_size }

// Paint leaks through the pixels along a mask's own edge, so that's kept well clear of the board.
const bleed = 50
const mask_size = board_size + 2 * bleed

pub fn y_of(level: Level) -> F64 { F64(top_level - level) / F64(levels_per_row) }

pub fn path_of(outline: Outline) -> Text {
  corners = outline.edges.map(edge => "{in_units(edge.from.x)} {in_units(edge.from.y)}")
  "M{corners.join("L")}Z"
}

fn in_units(cells: Int) -> F64 { F64(cells) / F64(cells_per_unit) }

// `children` is what's painted, and only shows on the parts. Strokes go under fills, which hides
// the seams where outlines overlap. Holes go on last, so no paint ever shows in one.
pub view Figure(outlines: [Outline], children: view()) {
  live parts = outlines.filter(outline => not outline.is_hole).map(path_of)
  live holes = outlines.filter(outline => outline.is_hole).map(path_of)

  <g class="figure">
    // A clipPath would do, but Chromium takes seconds to join the outlines of a detailed one.
    <mask
      id="parts"
      maskUnits="userSpaceOnUse"
      x={-bleed}
      y={-bleed}
      width={mask_size}
      height={mask_size}
    >
      for i, path in @parts key i { <path d={path}/> }
    </mask>
    for i, path in @parts key i { <path class="ink" d={path}/> }
    for i, path in @parts key i { <path class="blank" d={path}/> }
    <g mask="url(#parts)">
      children()
      for i, path in @holes key i { <path class="ink" d={path}/> }
    </g>
    for i, path in @holes key i { <path class="hole" d={path}/> }
  </g>
}

// A strip right across the board, for a Figure to trim.
pub view Strip(floor: Level, level: Level, ...rect) {
  <rect
    x="0"
    y={y_of(level)}
    width={board_size}
    height={F64(level - floor) / F64(levels_per_row)}
    ...
  />
}

pub view Thumbnail(outlines: [Outline]) {
  <svg class="thumbnail" viewBox="0 0 {board_size} {board_size}" aria-hidden="true">
    for i, outline in outlines.sorted_by(it => it.is_hole) key i {
      <path class.hole={outline.is_hole} d={path_of(outline)}/>
    }
  </svg>
}
