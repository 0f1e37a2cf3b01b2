// Everything that the designer chooses. It's what is saved, and what Undo goes back to.
import json { Json }
import ./bands { Band, StepCount, max_steps }
import ./lengths { Unit, millimeter }
import ./money { Amount, Currency }
import ./shape { Shape }

pub const max_milestones = 12
pub const max_name_length = 40
pub const min_height = 100 * millimeter
pub const max_height = 30_000 * millimeter
pub const min_rise = millimeter
pub const max_rise = 1000 * millimeter

pub type Name = Text where it.char_count() <= max_name_length
pub type WallHeight = Int where min_height <= it <= max_height
pub type Rise = Int where min_rise <= it <= max_rise

pub data Milestone is Json { amount: Amount, name: Name }
pub type Milestones = List<Milestone> where it.size <= max_milestones

pub table Paint | label: Str | color: Literal {
  red           | "Red"      | "#e0344b"
  pink          | "Pink"     | "#e8569f"
  honey         | "Honey"    | "#e08e1b"
  green         | "Green"    | "#23a06b"
  blue          | "Blue"     | "#2f86de"
  purple        | "Purple"   | "#8a5bd6"
}

pub Paint is Json

pub data Design is Json {
  shape: Shape,
  title: Name = "Our telethon",
  goal: Amount = 100_000,
  currency: Currency = :dollar,
  steps: StepCount = 10,
  // If there's a mark every so much, this is the amount, and `steps` isn't used.
  spacing: Amount? = none,
  milestones: Milestones = [],
  paint: Paint = :red,
  unit: Unit = :cm,
  // From the picture's lowest point to its highest.
  height: WallHeight = 2000 * millimeter,
  large_gift: Amount = 1000,
  // A large gift that lifts the level by less than this barely shows.
  least_rise: Rise = 15 * millimeter,
} where has_room(goal, spacing)

fn has_room(goal: Amount, spacing: Amount?) -> Bool {
  amount = spacing else return true
  goal <= amount * max_steps
}

pub fn Design.split(self) -> List<Band> {
  amounts = @milestones.map(milestone => milestone.amount)
  match @spacing {
    some(spacing) => bands.split_every(@goal, spacing, amounts)
    none => bands.split(@goal, @steps, amounts)
  }
}

// Returns false if the spacing was too small for that goal, and gave way to even steps.
pub fn Design.set_goal(edit self, goal: Amount) -> Bool {
  claim result == not (old @spacing is some(spacing) and goal > 24 * spacing)
  claim if result {
    self == Design { ..old self, goal }
  } else {
    self == Design { ..old self, goal, steps: 24, spacing: none }
  }

  keeps_steps = has_room(goal, @spacing)
  if not keeps_steps { @set_even_steps(max_steps) }
  @goal = goal
  keeps_steps
}

pub fn Design.set_even_steps(edit self, steps: StepCount) {
  claim self == Design { ..old self, steps, spacing: none }

  @spacing = none
  @steps = steps
}

// Puts a mark every so much, starting from the size of an even step.
pub fn Design.start_spacing(edit self) {
  claim never panics
  claim if old @spacing is none {
    @spacing is some(spacing) and (spacing - 1) * old @steps < @goal <= spacing * old @steps
  }

  if @spacing is none { @set_spacing(@goal.ceil_div(@steps)) }
}

pub fn Design.set_spacing(edit self, spacing: Amount) {
  require spacing >= bands.least_spacing(@goal)
  claim self == Design { ..old self, steps: max_steps, spacing }

  @spacing = spacing

  // The earlier choice is forgotten, so that designs that look the same are equal.
  @steps = max_steps
}

// Keeps the list in order. Returns false if it's full.
pub fn Design.add_milestone(edit self, take milestone: Milestone) -> ignorable Bool {
  if @milestones.size == max_milestones { return false }
  place = @milestones.find_where(other => other.amount > milestone.amount) else @milestones.size
  @milestones.insert(place, milestone)
  true
}

// A field's own limit counts differently, and doesn't stop every way of entering text.
pub fn to_name(typed: Str) -> Name {
  var name = ""
  for letter in typed.trim().chars {
    if name.char_count() < max_name_length { name.push_char(letter) }
  }

  name
}

expect to_name("  Roof ") == "Roof"
expect to_name("é".repeat(41)) == "é".repeat(40)
