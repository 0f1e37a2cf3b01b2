// The list of milestones, and the form that adds one.
import icons { Icon }
import ../rules/design { Milestone, max_milestones, max_name_length, to_name }
import ../studio
import ./double_clicks { RemoveButton }
import ./fields { AmountField, Field, WithCurrency, amount_advice }

pub view Milestones() {
  milestones = studio.design.milestones

  <section>
    <h2>"Milestones"</h2>
    if milestones.is_empty() {
      <p class="muted">"Say what the money will buy along the way. Each gets a mark of its own."</p>
    } else {
      <ul id="milestones" class="milestones" tabindex="-1">
        for index, milestone in milestones key index { <Row index={index} milestone={milestone}/> }
      </ul>
    }
    if milestones.size < max_milestones {
      <NewMilestone/>
    } else {
      <p class="muted">"A gauge has room for {max_milestones} milestones."</p>
    }
  </section>
}

view Row(index: Int, milestone: Milestone) {
  // A blank name is put back, with no notice.
  fn rename(typed: Str) {
    if not typed.is_blank() {
      studio.change(it => it.milestones[index].name = to_name(typed))
    }
  }

  <li class="milestone-row">
    <AmountField
      aria-label="Amount for {milestone.name}"
      amount={milestone.amount}
      on.change={studio.change(it => it.milestones[index].amount = value)}
    />
    <Field
      aria-label="Name of milestone {index + 1}"
      maxlength={max_name_length}
      text={milestone.name}
      on.change={rename(value)}
    />
    <RemoveButton
      class="ghost icon"
      aria-label="Remove {milestone.name}"
      on.remove={studio.change(it => { _ = it.milestones.remove(index) })}
    >
      <Icon name={icons.x}/>
    </RemoveButton>
    if milestone.amount > studio.design.goal {
      <small class="warning">"This is past the goal, so it has no mark."</small>
    }
  </li>
}

// These are outside the view, so that they outlast a visit to another screen.
var amount = ""
var name = ""

view NewMilestone() {
  var problem = ""

  fn add() {
    entered = studio.design.currency.read(@amount) else {
      @problem = amount_advice
      return Window.focus("milestone-amount")
    }

    if @name.is_blank() {
      @problem = "Give the milestone a name."
      return Window.focus("milestone-name")
    }

    milestone = Milestone { amount: entered, name: to_name(@name) }
    studio.change(it => { it.add_milestone(milestone) })
    (@amount, @name, @problem) = ("", "", "")
    is_full = studio.design.milestones.size == max_milestones
    Window.focus(if is_full { "milestones" } else { "milestone-amount" })
  }

  <form class="milestone-row" on.submit={add()} on.input={@problem = ""}>
    <WithCurrency>
      <input
        id="milestone-amount"
        aria-label="New milestone’s amount"
        placeholder="Amount"
        inputmode="decimal"
        value={edit @amount}
      />
    </WithCurrency>
    <input
      id="milestone-name"
      aria-label="New milestone’s name"
      placeholder="What it pays for"
      maxlength={max_name_length}
      value={edit @name}
    />
    <button class="icon" aria-label="Add milestone" data-tip="Add milestone">
      <Icon name={icons.plus}/>
    </button>
    if not @problem.is_empty() { <small class="danger" role="alert">{@problem}</small> }
  </form>
}
