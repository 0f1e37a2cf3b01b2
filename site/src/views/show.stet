// The gauge as the audience sees it, filling up as gifts are entered.
import icons { Icon }
import widgets/dialog
import ../gifts
import ../rules/gauge { Gauge, Mark }
import ../rules/money { Money }
import ../rules/progress
import ../studio
import ./double_clicks { RemoveButton }
import ./fields { WithCurrency, amount_advice }
import ./figure { Figure, Strip }
import ./framing
import ./marks { Labels, MarkLines }

const pour_time = 1200.0
const confetti_count = 48

pub view Show(gauge: Gauge, edit is_presenting: Bool) {
  // The total on the screen, which counts up to the real one.
  var shown: Size = gifts.total
  var cheers = 0

  fn count_to(total: Size) {
    if progress.next_landmark(@shown, gauge) is some(mark) and mark.band.to <= total {
      @cheers += 1
    }

    @shown = total
  }

  task pour {
    restart on gifts.total

    (from, to) = (@shown, gifts.total)
    if from == to { return }
    if Window.is_visible() and not Window.matches_media("(prefers-reduced-motion: reduce)") {
      start = await Window.next_frame()
      var left = 1.0
      while left > 0.0 {
        left = max(1.0 - (await Window.next_frame() - start) / pour_time, 0.0)
        count_to(to + (F64(from - to) * left * left * left).to_int_clamped())
      }
    }

    count_to(to)
  }

  raised = Money(min(@shown, gauge.goal))

  <div class="show dark" class.presenting={@is_presenting}>
    <svg class="picture" viewBox={framing.margin.view_box()} role="img" aria-label="The gauge">
      <Figure outlines={studio.outlines}>
        <Strip class="paint" floor={0} level={gauge.level_for(raised)}/>
        <MarkLines gauge={gauge}/>
      </Figure>
      <Labels gauge={gauge} raised={raised}/>
    </svg>
    <div class="scoreboard">
      <Score gauge={gauge} total={@shown}/>
      if @is_presenting {
        <button class="ghost small leave" autofocus on.click={@is_presenting = false}>
          "Show the controls"
        </button>
      } else {
        <Controls on.present={@is_presenting = true}/>
      }
    </div>
    if @cheers > 0 { <Confetti key={@cheers}/> }
  </div>
}

view Score(gauge: Gauge, total: Size) {
  total_text = studio.money_text(total)

  <h2>{studio.title}</h2>
  <p class="raised" style.--letters="{total_text.char_count()}">{total_text}</p>
  <p class="of-goal">
    "{progress.percent(total, gauge).with_commas()}% of {studio.money_text(gauge.goal)}"
  </p>
  <div class="landmarks">
    <p class="latest" role="status">
      if progress.latest_landmark(total, gauge) is some(mark) {
        <Icon name={icons.party_popper}/>"Reached: {name_of(mark)}"
      }
    </p>
    if progress.next_landmark(total, gauge) is some(mark) {
      <p class="next">"{studio.money_text(mark.band.to - total)} to go: {name_of(mark)}"</p>
    }
  </div>
}

fn name_of(mark: Mark) -> Text {
  if mark.names.is_empty() { "The goal" } else { mark.names.join(" · ") }
}

// This is outside the view, so that it outlasts a visit to another screen.
var typed = ""

view Controls(on.present) {
  var is_refused = false

  fn add() {
    gift = studio.design.currency.read(@typed)
    @is_refused = gift is none
    gifts.add(gift else return)
    @typed = ""
  }

  action start_over() {
    skip if running

    detail = "This forgets every gift that has been entered. Your design is kept."
    if await dialog.confirm(
      "Empty the gauge?",
      detail: detail,
      accept: "Empty it",
      is_destructive: true,
    ) {
      gifts.clear()
    }
  }

  <div class="controls">
    <form on.submit={add()}>
      <WithCurrency>
        <input
          aria-label="Gift"
          placeholder="Amount"
          inputmode="decimal"
          value={edit @typed}
          on.input={@is_refused = false}
        />
      </WithCurrency>
      <button class="primary">"Add gift"</button>
      if @is_refused { <small class="danger" role="alert">{amount_advice}</small> }
    </form>
    <div class="row">
      <button class="small" on.click={on.present()}>
        <Icon name={icons.presentation}/>"Present"
      </button>
      if gifts.latest is some(gift) {
        <RemoveButton class="ghost small" on.remove={gifts.take_back(gift)}>
          "Take back {studio.money_text(gift)}"
        </RemoveButton>
        <button class="ghost small" on.click={start_over()}>"Start over"</button>
      }
    </div>
    <small class="muted">
      "To present on another screen, open this page in a second window. Gifts show in both."
    </small>
  </div>
}

view Confetti() {
  <div class="confetti" aria-hidden="true">
    for i in 0..confetti_count {
      <i
        style.left="{i * 100 / confetti_count}%"
        style.--hue="{i * 67 % 360}"
        style.animation-delay="{i * 389 % 900}ms"
      ></i>
    }
  </div>
}
