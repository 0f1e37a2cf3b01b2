// The goal, and how it's shown.
import widgets/toasts
import ../rules/bands { StepCount, max_steps }
import ../rules/design { Paint, max_name_length, to_name }
import ../rules/money { Amount, Currency }
import ../studio
import ./fields { AmountField }

pub view Campaign() {
  design = studio.design

  <section>
    <h2>"Campaign"</h2>
    <div class="pair">
      <label>
        "Goal"
        <AmountField aria-label="Goal" amount={design.goal} on.change={set_goal(value)}/>
      </label>
      <label>
        "Even steps"
        <select value={design.steps} on.change={studio.change(it => it.set_even_steps(value))}>
          for steps in 1..=max_steps { <option value={steps}>{step_text(steps)}</option> }
        </select>
      </label>
      <label>
        "Title"
        <input
          maxlength={max_name_length}
          value={design.title[..]}
          on.change={studio.change(it => it.title = to_name(value))}
        />
      </label>
      <label>
        "Currency"
        <select value={design.currency} on.change={studio.change(it => it.currency = value)}>
          for currency in Currency.all { <option value={currency.name}>{currency.label}</option> }
        </select>
      </label>
    </div>
    <Paints/>
  </section>
}

fn set_goal(goal: Amount) {
  var keeps_steps = true
  studio.change(it => keeps_steps = it.set_goal(goal))
  if not keeps_steps {
    toasts.show(
      "That goal would need over {max_steps} steps, so the design is back to {max_steps} even steps.",
      kind: :warning,
    )
  }
}

fn step_text(steps: StepCount) -> Text {
  goal = studio.design.goal
  "{steps} × {if goal % steps == 0 { "" } else { "about " }}{studio.money_text(goal / steps)}"
}

view Paints() {
  <div class="paints" role="group" aria-label="Paint">
    <span aria-hidden="true">"Paint"</span>
    for paint in Paint.all {
      <button
        class="plain"
        style.--swatch={paint.color}
        aria-label={paint.label}
        aria-pressed={paint == studio.design.paint}
        on.click={studio.change(it => it.paint = paint)}
      ></button>
    }
  </div>
}
