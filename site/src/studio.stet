// The design that's open, its history, and what follows from it.
import storage
import extra/undo
import ./rules/design { Design }
import ./rules/gauge { Gauge }
import ./rules/presets
import ./rules/profile
import ./rules/scan
import ./rules/shape { Shape }

var history = undo.History<Design>.new(max_steps: 200)

// The area `:unsent` outlasts a crash. Earlier versions of the page kept the design in `:local`.
live kept_before = storage.slot("design", presets.sample)

live saved =
  storage.slot("design", @kept_before.value, area: :unsent, on.outside_change: start_afresh())

pub live design: Design = @saved.value
pub live title = if @design.title.is_empty() { "Our fundraiser" } else { @design.title }
pub live can_undo = @history.can_undo()
pub live can_redo = @history.can_redo()

// A drag shows its shape here, and nothing is saved until it ends.
var draft: Shape? = none

// Measuring is the slow part, so it only follows the shape.
pub live shape: Shape = @draft else @design.shape
pub live outlines = @shape.map(scan.outline_of)
live measured = profile.measure(@outlines)

// It's none while there's nothing to paint.
pub live gauge: Gauge? = @measured.map(found => Gauge(@design, found))

pub live has_draft = @draft is not none

pub fn show_draft(next: Shape?) { @draft = next }

// Makes a change and saves it. It's one step for Undo, unless it `continues` the last one.
pub fn change(make_change: fn(edit Design), continues: Bool = false) {
  @draft = none
  var next = copy @design
  make_change(edit next)
  if next == @design { return }
  if not continues { @history.record(@design) }
  @saved.set(next)
}

pub fn set_shape(next: Shape) { change(it => it.shape = next) }

pub fn step_back() {
  @draft = none
  var earlier = copy @design
  if @history.undo(edit earlier) { @saved.set(earlier) }
}

pub fn step_forward() {
  @draft = none
  var later = copy @design
  if @history.redo(edit later) { @saved.set(later) }
}

// Undo would erase what another tab has done, so its changes end the history.
fn start_afresh() {
  @draft = none
  @history.clear()
}

pub fn money_text(amount: Int) -> Text { @design.currency.write(amount) }
