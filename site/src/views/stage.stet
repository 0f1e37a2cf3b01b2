// The picture on the Design tab, with a slider to try any total on it.
import locale
import ../editor
import ../pen
import ../rules/gauge { Gauge }
import ../rules/lengths { rounded }
import ../rules/money { Money }
import ../studio
import ./board { Board }
import ./toolbar { Toolbar }

const slider_steps = 200

const point_hint =
  "Arrow keys nudge a point (finely with Alt), and a double click makes it sharp or smooth."

var slider = slider_steps / 2
live tried = Money(rounded(studio.design.goal * @slider, slider_steps))

pub view Stage() {
  <section class="stage" aria-label="Gauge">
    <Toolbar/>
    <Board raised={@tried}/>
    <p class="hint">
      {if editor.selection?.point is none { pen.tool.hint } else { point_hint }}
    </p>
    if studio.gauge is some(gauge) { <Trial gauge={gauge}/> }
  </section>
}

view Trial(gauge: Gauge) {
  level = gauge.level_for(@tried)
  profile = gauge.profile

  <div class="trial">
    <label>
      "Try a total" <input type="range" min="0" max={slider_steps} value={edit @slider}/>
    </label>
    <dl>
      <div><dt>"Raised"</dt><dd>{studio.money_text(@tried)}</dd></div>
      <div><dt>"Of the goal"</dt><dd>{share(@tried, gauge.goal)}</dd></div>
      <div>
        <dt>"Of the picture"</dt><dd>{share(profile.area_below(level), profile.area())}</dd>
      </div>
      <div class="aside">
        <dt>"Of the height"</dt><dd>{share(level - profile.bottom(), gauge.levels_tall())}</dd>
      </div>
    </dl>
  </div>
}

fn share(part: Int, whole: Int) -> Text { locale.percent(F64(part) / F64(whole), decimals: 1) }
