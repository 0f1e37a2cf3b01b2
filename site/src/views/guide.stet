// The painting guide: a sheet with the scale drawing and a sheet that lists its bands, or else the
// full-size template.
import fields
import icons { Icon }
import extra/data_table
import widgets/tabs
import ../rules/gauge { Gauge, Mark }
import ../rules/plan { Plan }
import ../rules/profile { Level }
import ../studio
import ./blueprint { Blueprint }
import ./template { FullSize }

const square_feet_per_meter = 10.7639
const square_inches_per_meter = 1550.0031

data Row {
  number: Int,
  from: Text,
  to: Text,
  amount: Text,
  height: Text,
  area: Text,
  milestone: Text,
}

Row is fields.Fields

const columns = [
  data_table.column("number", "Band", sortable: false),
  data_table.column("from", "From", sortable: false, numeric: true),
  data_table.column("to", "Paint at", sortable: false, numeric: true),
  data_table.column("amount", "Worth", sortable: false, numeric: true),
  data_table.column("height", "Top line", sortable: false, numeric: true),
  data_table.column("area", "Area", sortable: false, numeric: true),
  data_table.column("milestone", "Milestone", sortable: false),
]

table Printout | label: Str {
  scale_guide  | "Scale guide"
  template     | "Full-size template"
}

pub view Guide(gauge: Gauge) {
  var printout = Printout.scale_guide

  <div class="guide">
    <tabs.Tabs
      id="printouts"
      aria-label="What to print"
      items={Printout.all}
      selected={@printout}
      on.select={@printout = value}
    >
      view label(printout) { {printout.label} }
    </tabs.Tabs>
    <tabs.Panel id="printouts">
      match @printout {
        :scale_guide => <ScaleGuide gauge={gauge}/>
        :template => <FullSize gauge={gauge}/>
      }
    </tabs.Panel>
  </div>
}

view ScaleGuide(gauge: Gauge) {
  live plan = Plan(gauge, studio.design.unit)

  <div class="print-bar">
    <p>"Print at 100%, on A4 or Letter. The size and the units are set on the Design tab."</p>
    <button class="primary" on.click={Window.print()}>
      <Icon name={icons.printer}/>"Print the guide"
    </button>
  </div>
  <div class="sheets">
    <article class="paper light"><Heading plan={@plan}/><Blueprint plan={@plan}/></article>
    <article class="paper light"><Instructions plan={@plan}/><BandTable plan={@plan}/></article>
  </div>
}

view Heading(plan: Plan) {
  unit = studio.design.unit

  <h2>{studio.title}</h2>
  <dl class="facts">
    <div><dt>"Goal"</dt><dd>{studio.money_text(plan.gauge.goal)}</dd></div>
    <div><dt>"Width"</dt><dd>{unit.write(plan.wall_width())}</dd></div>
    <div><dt>"Height"</dt><dd>{unit.write(plan.gauge.height)}</dd></div>
    <div><dt>"Scale"</dt><dd>"1:{plan.scale}"</dd></div>
    <div><dt>"Each square"</dt><dd>"{plan.square} {unit.symbol}"</dd></div>
  </dl>
}

view Instructions(plan: Plan) {
  <h2>"How to paint it"</h2>
  <ol>
    <li>
      "Rule a grid of {plan.square} {studio.design.unit.symbol} squares, and copy the outline a square at a time."
    </li>
    <li>"Measure up from the shape’s lowest point to each band’s top line, and rule it level."</li>
    <li>"Paint each band when the total reaches its “Paint at” amount. Leave the holes bare."</li>
  </ol>
}

view BandTable(plan: Plan) {
  live rows = plan.gauge.marks.map(mark => row_for(plan, mark))
  live table =
    data_table.table(@rows, row => "{row.number}", columns, data_table.Query { page_size: 50 })

  marks = plan.gauge.marks
  total = studio.money_text(marks.sum(mark => mark.band.amount()))
  area = area_text(plan, 0, plan.gauge.profile.top())

  <data_table.Table table={@table} label="Bands" cards={false}/>
  <p class="total">
    "In all: {marks.size.with_noun("band", "bands")}, worth {total}, with {area} to paint."
  </p>
}

fn row_for(plan: Plan, mark: Mark) -> Row {
  Row {
    number: mark.number,
    from: studio.money_text(mark.band.from),
    to: studio.money_text(mark.band.to),
    amount: studio.money_text(mark.band.amount()),
    height: studio.design.unit.write(plan.gauge.height_of(mark.level)),
    area: area_text(plan, mark.floor, mark.level),
    milestone: mark.names.join(" · "),
  }
}

fn area_text(plan: Plan, floor: Level, level: Level) -> Text {
  square_meters = plan.area_between(floor, level)
  match (studio.design.unit, plan.is_small()) {
    (:cm, true) => "{(square_meters * 10_000.0).to_fixed(1)} cm²"
    (:cm, false) => "{square_meters.to_fixed(3)} m²"
    (:inch, true) => "{(square_meters * square_inches_per_meter).to_fixed(1)} in²"
    (:inch, false) => "{(square_meters * square_feet_per_meter).to_fixed(2)} ft²"
  }
}
