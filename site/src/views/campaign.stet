// The goal, and how it's shown.
import widgets/toasts
import ../rules/bands { StepCount, least_spacing, max_steps }
import ../rules/design { Paint, max_name_length, to_name }
import ../rules/money { Amount, Currency, max_money }
import ../studio
import ./fields { AmountField, Field }

pub view Campaign() {
  design = studio.design

  <section>
    <h2>"Campaign"</h2>
    <div class="pair">
      <label>
        "Goal"
        <AmountField aria-label="Goal" amount={design.goal} on.change={set_goal(value)}/>
      </label>
      <StepList/>
      if design.spacing is some(spacing) { <Spacing spacing={spacing}/> }
      <label>
        "Title"
        <Field
          maxlength={max_name_length}
          text={design.title}
          on.change={studio.change(it => it.title = to_name(value))}
        />
      </label>
      <label>
        "Currency"
        <select value={design.currency} on.change={studio.change(it => it.currency = value)}>
          for currency in Currency.all { <option value={currency.name}>{currency.label}</option> }
        </select>
      </label>
    </div>
    <Paints/>
  </section>
}

fn set_goal(goal: Amount) {
  var keeps_steps = true
  studio.change(it => keeps_steps = it.set_goal(goal))
  if not keeps_steps {
    toasts.show(
      "That goal would need over {max_steps} steps, so the design is back to {max_steps} even steps.",
      kind: :warning,
    )
  }
}

view StepList() {
  fn choose(count: StepCount?) {
    match count {
      some(steps) => studio.change(it => it.set_even_steps(steps))
      none => studio.change(it => it.start_spacing())
    }
  }

  chosen: StepCount? = if studio.design.spacing is none { studio.design.steps } else { none }

  <label>
    "Even steps"
    <select value={chosen} on.change={choose(value)}>
      for steps in 1..=max_steps { <option value={steps}>{step_text(steps)}</option> }
      <option value="">"A mark every…"</option>
    </select>
  </label>
}

fn step_text(steps: StepCount) -> Text {
  goal = studio.design.goal
  "{steps} × {if goal % steps == 0 { "" } else { "about " }}{studio.money_text(goal / steps)}"
}

view Spacing(spacing: Amount) {
  least = least_spacing(studio.design.goal)
  range = "from {studio.money_text(least)} to {studio.money_text(max_money)}"

  <label class="spacing">
    "A mark every"
    <AmountField
      aria-label="A mark every"
      amount={spacing}
      least={least}
      advice="Enter a whole amount {range}. A gauge has room for {max_steps} steps."
      on.change={studio.change(it => it.set_spacing(value))}
    />
  </label>
}

view Paints() {
  <div class="paints" role="group" aria-label="Paint">
    <span aria-hidden="true">"Paint"</span>
    for paint in Paint.all {
      <button
        class="plain"
        style.--swatch={paint.color}
        aria-label={paint.label}
        aria-pressed={paint == studio.design.paint}
        on.click={studio.change(it => it.paint = paint)}
      ></button>
    }
  </div>
}
