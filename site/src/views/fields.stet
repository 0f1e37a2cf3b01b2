// Fields that always show the value in force. An entry that can't be used is put back, with a
// notice that says why.
import widgets/toasts
import ../rules/lengths { Reading }
import ../rules/money { Amount }
import ../studio

pub const amount_advice = "Enter a whole amount from 1 to 1,000,000,000, such as 25,000 or 25k."

pub view AmountField(
  amount: Amount,
  least: Amount = 1,
  advice: Str = amount_advice,
  on.change: Amount,
  ...input,
) {
  fn enter(typed: Str) {
    if studio.design.currency.read(typed) is some(entered) and entered >= least {
      return on.change(entered)
    }

    refuse(typed, advice)
  }

  <span class="input">
    <span aria-hidden="true">{studio.design.currency.symbol}</span>
    <input inputmode="decimal" value={amount.with_commas()} on.change={enter(value)} .../>
  </span>
}

pub view LengthField(length: Int, least: Int, most: Int, on.change: Int, ...input) {
  live unit = studio.design.unit

  fn enter(typed: Str) {
    if @unit.read(typed) is some(entered) and least <= entered <= most { return on.change(entered) }

    // The limits are rounded inward, so that both can be typed.
    tenth = @unit.length / 10
    (from, to) = (Reading.units(least.ceil_div(tenth)), Reading.units(most / tenth))
    refuse(typed, "Enter from {from} to {to} {@unit.symbol}, with one decimal at most.")
  }

  shown = "{@unit.reading_of(length)}"

  <span class="input">
    <input
      inputmode="decimal"
      value={shown.strip_suffix(".0") else shown}
      on.change={enter(value)}
      ...
    />
    <span>{@unit.symbol}</span>
  </span>
}

fn refuse(typed: Str, advice: Str) {
  toasts.show(
    if typed.is_blank() { advice } else { "“{typed.trim()}” wasn’t used. {advice}" },
    kind: :error,
  )
}
