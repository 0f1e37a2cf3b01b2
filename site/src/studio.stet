// The design that's open, its history, and what follows from it.
import storage
import extra/undo
import ./rules/design { Design }
import ./rules/gauge { Gauge }
import ./rules/presets
import ./rules/profile
import ./rules/scan
import ./rules/shape { Shape }

var history = undo.History<Design>.new(max_steps: 200)

// Undo would erase what another tab has done, so its changes end the history.
live saved = storage.slot("design", presets.sample, on.outside_change: @history.clear())

pub live design: Design = @saved.value
pub live can_undo = @history.can_undo()
pub live can_redo = @history.can_redo()

// Measuring is the slow part, so it only follows the shape.
pub live shape: Shape = @design.shape
pub live outlines = @shape.map(scan.outline_of)
live measured = profile.measure(@outlines)

// It's none while there's nothing to paint.
pub live gauge: Gauge? = @measured.map(found => Gauge(@design, found))

// Makes a change and saves it, as one step for Undo.
pub fn change(make_change: fn(edit Design)) {
  var next = copy @design
  make_change(edit next)
  if next == @design { return }
  @history.record(@design)
  @saved.set(next)
}

pub fn set_shape(next: Shape) { change(it => it.shape = next) }

pub fn step_back() {
  var earlier = copy @design
  if @history.undo(edit earlier) { @saved.set(earlier) }
}

pub fn step_forward() {
  var later = copy @design
  if @history.redo(edit later) { @saved.set(later) }
}

pub fn money_text(amount: Int) -> Text { @design.currency.write(amount) }
