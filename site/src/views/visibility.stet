// The warnings about large gifts, and the settings that they depend on.
import icons { Icon }
import ../rules/design { max_height, max_rise, min_height, min_rise }
import ../rules/faint { Survey }
import ../rules/gauge { Gauge }
import ../rules/lengths { Unit }
import ../rules/lifts { Stretch }
import ../rules/money { Money }
import ../studio
import ./fields { AmountField, LengthField }
import ./figure { Strip }

live survey: Survey? =
  studio.gauge.map(gauge => faint.survey(gauge, studio.design.large_gift, studio.design.least_rise))

pub view Visibility() {
  <section>
    <h2>"Will large gifts show?"</h2>
    if studio.gauge is some(gauge) and @survey is some(survey) {
      <Verdict gauge={gauge} survey={survey}/><Chart gauge={gauge} survey={survey}/>
    }
    <Settings/>
  </section>
}

view Verdict(gauge: Gauge, survey: Survey) {
  gift = studio.money_text(studio.design.large_gift)

  if survey.warnings.is_empty() {
    <div class="verdict clear">
      <p>
        <Icon name={icons.circle_check}/>
        "A gift of {gift} lifts the level by {rise_text(gauge, survey.fewest)} or more."
      </p>
    </div>
  } else {
    <div class="verdict">
      <p>
        <Icon name={icons.triangle_alert}/>
        "A gift of {gift} would barely show in the striped parts."
      </p>
      <ul>
        for stretch in survey.warnings {
          <li>
            <span>{totals_text(stretch)}</span>
            <span>"as little as {rise_text(gauge, stretch.levels)}"</span>
          </li>
        }
      </ul>
      <Remedy gauge={gauge} fewest={survey.fewest}/>
    </div>
  }
}

view Remedy(gauge: Gauge, fewest: Int) {
  unit = studio.design.unit

  if faint.height_needed(gauge, fewest, studio.design.least_rise, unit) is some(height) {
    <p>
      <span>
        "Narrow the shape there, or "
        <button class="link" on.click={studio.change(it => it.height = height)}>
          "make it {height / unit.length} {unit.symbol} tall"
        </button>
      </span>
    </p>
  }
}

fn totals_text(stretch: Stretch) -> Text {
  from = studio.money_text(stretch.from)
  if stretch.from == stretch.to { "At {from}" } else { "{from} to {studio.money_text(stretch.to)}" }
}

fn rise_text(gauge: Gauge, levels: Int) -> Text {
  studio.design.unit.write_down(faint.rise_of(gauge, levels))
}

const chart_width = 340.0
const chart_height = 56.0

// The rise at each total. Narrow necks run off the top, which leaves room for the part that
// matters.
view Chart(gauge: Gauge, survey: Survey) {
  ceiling = F64(max(3 * survey.needed, 2 * survey.fewest))
  limit = chart_height * (1.0 - F64(survey.needed) / ceiling)
  points = survey.trials.map(trial => {
    x = chart_width * F64(trial.raised) / F64(gauge.goal)
    y = chart_height * (1.0 - min(F64(trial.levels) / ceiling, 1.0))
    "{x.round_to(1)} {y.round_to(1)}"
  })

  <figure class="rises">
    <svg
      viewBox="0 0 {chart_width} {chart_height}"
      role="img"
      aria-label="How far a large gift lifts the level at each total"
    >
      <rect y={limit} width={chart_width} height={chart_height - limit}/>
      <text x="4" y={chart_height - 4.0}>"Barely shows"</text>
      <path d="M{points.join("L")}"/>
    </svg>
    <figcaption>
      <span>{studio.money_text(0)}</span>
      <span>"How far it lifts the level"</span>
      <span>{studio.money_text(gauge.goal)}</span>
    </figcaption>
  </figure>
}

view Settings() {
  design = studio.design

  <div class="pair">
    <label>
      "Height on the wall"
      <LengthField
        aria-label="Height on the wall"
        length={design.height}
        least={min_height}
        most={max_height}
        on.change={studio.change(it => it.height = value)}
      />
    </label>
    <label>
      "Measure in"
      <select value={design.unit} on.change={studio.change(it => it.unit = value)}>
        for unit in Unit.all { <option value={unit.name}>{unit.label}</option> }
      </select>
    </label>
    <label>
      "A large gift is"
      <AmountField
        aria-label="A large gift is"
        amount={design.large_gift}
        on.change={studio.change(it => it.large_gift = value)}
      />
    </label>
    <label>
      "It barely shows under"
      <LengthField
        aria-label="It barely shows under"
        length={design.least_rise}
        least={min_rise}
        most={max_rise}
        on.change={studio.change(it => it.least_rise = value)}
      />
    </label>
  </div>
}

// Shades what the faint gifts would paint. It goes inside a Figure.
pub view Stripes(gauge: Gauge) {
  found = @survey else return

  <pattern
    id="stripes"
    width="16"
    height="16"
    patternUnits="userSpaceOnUse"
    patternTransform="rotate(45)"
  >
    <rect width="4" height="16"/>
  </pattern>
  for stretch in found.warnings {
    end = Money(min(stretch.to + studio.design.large_gift, gauge.goal))
    <Strip
      class="faint"
      fill="url(#stripes)"
      floor={gauge.level_for(stretch.from)}
      level={gauge.level_for(end)}
    />
  }
}
