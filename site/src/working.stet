// The sums behind the readings.
import fields
import extra/data_table
import ./ledger { Cause }
import ./line { Changes, Km, Line, length }
import ./question { Question }
import ./slider { Slider }
import ./units { Rounding, Unit }
import ./words

data Row { point: Text, inlet: Int, height: Int, friction: Int, pumping: Int, pressure: Int }

Row is fields.Fields

// The line is the question's, with the flow as the learner has since set it.
pub view Working(question: Question, line: Line, rounding: Rounding, edit probe: Km) {
  <div class="working">
    <section>
      <header>
        <h3>"How the pressure at {words.point_name(question, @probe)} adds up"</h3>
        <label>
          "Move along the line"
          <Slider class="slider" max={length} figure={@probe} on.slide={@probe = value}/>
        </label>
      </header>
      <Ledger line={line} km={@probe} rounding={rounding}/>
    </section>
    if question.ask is :rank(_) {
      <section>
        <h3>"The points side by side, in {rounding.unit.label}"</h3>
        <Comparison question={question} line={line} rounding={rounding}/>
      </section>
    }
  </div>
}

// Each entry's bar begins where the one above it ended. The bars are in kPa, whatever the figures
// are.
view Ledger(line: Line, km: Km, rounding: Rounding) {
  live entries = ledger.entries(line, km)
  live figures = ledger.figures(line, km, rounding)
  live totals =
    List.filled_by(@entries.size + 1, n => line.inlet_pressure + @entries[..n].sum(it => it.kpa))

  // A running total can dip below nothing before the pumps are added.
  live scale = Scale { low: min(0, @totals.min() else 0), high: max(4000, @totals.max() else 0) }

  <ol class="ledger">
    <li class="total">
      <span>"At the inlet"</span>
      <Bar scale={@scale} from={0} to={line.inlet_pressure}/>
      <b>{words.reading(line.inlet_pressure, rounding)}</b>
    </li>
    for i, entry in @entries key i {
      <li class="effect-{entry.cause.effect().name}">
        <span>{describe(line, entry.cause, rounding.unit)}</span>
        <Bar scale={@scale} from={@totals[i]} to={@totals[i + 1]}/>
        <b>{words.signed(@figures[i])}</b>
      </li>
    }
    <li class="total">
      <span>"At km {km}, in {rounding.unit.label}"</span>
      <Bar scale={@scale} from={0} to={line.pressure(km)}/>
      <b>{words.reading(line.pressure(km), rounding)}</b>
    </li>
  </ol>
}

fn describe(line: Line, cause: Cause, unit: Unit) -> Text {
  match cause {
    :climb(0) => "Level with the inlet"
    :climb(meters) => "{meters.abs()} m {if meters > 0 { "higher" } else { "lower" }} × {words.per_meter(line.liquid.weight, unit)}"
    :pipe(bore, km) if line.is_flowing =>
      "{km} km of {bore.millimeters} mm pipe × {words.per_km(line.loss(bore), unit)}"
    :pipe(bore, km) => "{km} km of {bore.millimeters} mm pipe, no flow"
    :pump(after) => "Pump at km {after}.5"
  }
}

data Scale { low: Int, high: Int }

fn Scale.percent(self, kpa: Int) -> F64 { (100.0 * F64(kpa) / F64(@high - @low)).round_to(2) }

view Bar(scale: Scale, from: Int, to: Int) {
  <span class="track" aria-hidden="true">
    <span
      class="step"
      class.loss={to < from}
      style.left="{scale.percent(min(from, to) - scale.low)}%"
      style.width="{scale.percent((to - from).abs())}%"
    ></span>
  </span>
}

view Comparison(question: Question, line: Line, rounding: Rounding) {
  live rows = question.marks().map(km => {
    Changes { height, friction, pumping } = ledger.subtotals(line, km, rounding)
    point = words.point_name(question, km)
    Row {
      point,
      inlet: rounding.figure(line.inlet_pressure),
      height,
      friction,
      pumping,
      pressure: rounding.figure(line.pressure(km)),
    }
  })

  live columns = [
    data_table.column("point", "Point"),
    data_table.column("inlet", "Inlet", sortable: false, numeric: true),
    data_table.column("height", "Height", numeric: true),
    data_table.column("friction", "Friction", numeric: true),
    data_table.column("pumping", "Pumping", numeric: true),
    data_table.column("pressure", "Pressure", numeric: true),
  ]
  live table = data_table.table(@rows, row => row.point, @columns)

  <data_table.Table class="comparison" table={@table} label="The points side by side" cards={false}>
    view cell(row, field) {
      match field {
        "point" => <b>{row.point}</b>
        "inlet" => "{row.inlet.with_commas()}"
        "height" => <span class="change effect-height">{words.signed(row.height)}</span>
        "friction" => <span class="change effect-friction">{words.signed(row.friction)}</span>
        "pumping" => <span class="change effect-pumping">{words.signed(row.pumping)}</span>
        else => <b>{row.pressure.with_commas()}</b>
      }
    }
  </data_table.Table>
}
