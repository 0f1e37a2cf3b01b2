// Fields that always show the value in force, so an entry that isn't taken is put back. Those for
// an amount or a length then give a notice that says why. A plain Field leaves that to its caller.
import browser
import widgets/toasts
import ../rules/lengths { Reading }
import ../rules/money { Amount }
import ../studio
import ../undo_keys { Step }

pub const amount_advice = "Enter a whole amount from 1 to 1,000,000,000, such as 25,000 or 25k."

// What's been typed in a field since it got the focus, or since its entry was taken.
type Typing = nothing | shown | undone(Text)

// Every value of the design that's typed goes through this. The browser's own Undo is kept out,
// since it goes on past an entry that was taken, and from one field to another.
pub view Field(text: Str, on.change: Text, ...input) {
  var typing = Typing.nothing

  fn step_typing(step: Step, handle: EventHandle) {
    field = browser.event_of(handle)?.target?.as<HTMLInputElement>() else return
    match (step, copy @typing) {
      (:undo, :shown) => {
        @typing = :undone(field.value)
        field.value = text
      }
      (:redo, :undone(typed)) => {
        @typing = :shown

        // Text that's only assigned wouldn't be sent as a change.
        field.select()
        _ = document.exec_command(:insert_text, typed)
      }
      else => {}
    }
  }

  fn press(key: KeyEvent, entry: Str) {
    step = undo_keys.step_for(key) else return

    // Text that's filled in for someone comes with no `beforeinput`.
    if entry != text { @typing = :shown }
    if @typing is :nothing { undo_keys.apply(step) } else { step_typing(step, key.handle) }
  }

  fn hear_edit(handle: EventHandle) {
    change = browser.event_of(handle)?.as<InputEvent>() else return
    match change.input_type {
      // These come from the browser's menus, or from its keys in some other field.
      "historyUndo" | "historyRedo" => {
        change.prevent_default()
        step_typing(if change.input_type == "historyUndo" { :undo } else { :redo }, handle)
      }
      "insertLineBreak" => {}
      else => @typing = :shown
    }
  }

  // With an `on.input`, Stet would take the entry after a press on the board, and that ends a drag.
  <input
    value={text}
    on.change={
      @typing = :nothing
      on.change(value)
    }
    on.keydown.enter={@typing = :nothing}
    on.blur={@typing = :nothing}
    on.keydown={press(event, value)}
    on.beforeinput={hear_edit(event.handle)}
    ...
  />
}

// Puts the currency's symbol in front of an input for an amount.
pub view WithCurrency(children: view()) {
  <span class="input">
    <span aria-hidden="true">{studio.design.currency.symbol}</span>
    children()
  </span>
}

pub view AmountField(
  amount: Amount,
  least: Amount = 1,
  advice: Str = amount_advice,
  on.change: Amount,
  ...input,
) {
  fn enter(typed: Str) {
    if studio.design.currency.read(typed) is some(entered) and entered >= least {
      return on.change(entered)
    }

    refuse(typed, advice)
  }

  <WithCurrency>
    <Field inputmode="decimal" text={amount.with_commas()} on.change={enter(value)} .../>
  </WithCurrency>
}

pub view LengthField(length: Int, least: Int, most: Int, on.change: Int, ...input) {
  live unit = studio.design.unit

  fn enter(typed: Str) {
    if @unit.read(typed) is some(entered) and least <= entered <= most { return on.change(entered) }

    // The limits are rounded inward, so that both can be typed.
    tenth = @unit.length / 10
    (from, to) = (Reading.units(least.ceil_div(tenth)), Reading.units(most / tenth))
    refuse(typed, "Enter from {from} to {to} {@unit.symbol}, with one decimal at most.")
  }

  shown = "{@unit.reading_of(length)}"

  <span class="input">
    <Field
      inputmode="decimal"
      text={shown.strip_suffix(".0") else shown}
      on.change={enter(value)}
      ...
    />
    <span>{@unit.symbol}</span>
  </span>
}

fn refuse(typed: Str, advice: Str) {
  toasts.show(
    if typed.is_blank() { advice } else { "“{typed.trim()}” wasn’t used. {advice}" },
    kind: :error,
  )
}
