// The picture of a line and its hills, with every figure that's needed to work out a pressure.
import icons { Icon }
import ./ledger
import ./line { Km, Line, length }
import ./plot
import ./shown_range { Limit }
import ./units { Rounding, Unit }
import ./words

// The children are laid over the hills, and the switches go above them.
pub view Scene(
  line: Line,
  children: view(),
  switches: view() = view() {},
  limits: List<Limit> = [],
  lists_heights: Bool = false,
  hides_inlet: Bool = false,
  rounding: Rounding = Unit.kpa.nearest(),
) {
  <figure class="scene" class.stopped={not line.is_flowing} aria-label="The line and its hills">
    <div class="heading">
      <Givens line={line} limits={limits} hides_inlet={hides_inlet} rounding={rounding}/>
      <div class="switches">switches()</div>
    </div>
    <div class="picture">
      <Sky/>
      <Hills line={line}/>
      <Woods line={line}/>
      <Levels/>
      <Fittings line={line} unit={rounding.unit}/>
      children()
    </div>
    <Ruler/>
    if lists_heights { <Heights line={line}/> }
    <Sections line={line} unit={rounding.unit}/>
  </figure>
}

view Givens(line: Line, limits: [Limit], hides_inlet: Bool, rounding: Rounding) {
  unit = rounding.unit

  <dl class="givens">
    <div>
      <dt>"Inlet"</dt>
      <dd>
        if hides_inlet { "? {unit.label}" } else { {words.pressure(line.inlet_pressure, rounding)} }
      </dd>
    </div>
    <div>
      <dt>{line.liquid.label}</dt>
      <dd>"{words.per_meter(line.liquid.weight, unit)} {unit.label} per m of height"</dd>
    </div>
    <div class="flow-rate">
      <dt>"Flow"</dt>
      <dd>
        if line.is_flowing { "{line.duty.cubic_meters_an_hour} m³/h" } else { "Stopped" }
      </dd>
    </div>
    for limit in limits {
      <div><dt>{limit.kind.label}</dt><dd>{words.labeled(limit.figure, unit)}</dd></div>
    }
  </dl>
}

view Sky() {
  <div class="sky" aria-hidden="true">
    <span class="sun"></span>
    <span class="cloud near"></span>
    <span class="cloud far"></span>
  </div>
}

view Levels() {
  for meters in 100..=400 by 100 {
    <span class="level" aria-hidden="true" style.top="{plot.y(F64(meters))}%">"{meters} m"</span>
  }
}

view Hills(line: Line) {
  // Each picture needs its own gradient, since the logbook draws one while another is hidden.
  var gradient = Random.below(1_000_000_000)

  <svg class="hills" viewBox="0 0 100 100" preserveAspectRatio="none" aria-hidden="true">
    <defs>
      <linearGradient id="hillside-{@gradient}" x1="0" y1="0" x2="0" y2="1">
        <stop offset="0" class="hilltop"/>
        <stop offset="1" class="foothill"/>
      </linearGradient>
    </defs>
    <path class="ridge far" d={plot.ridge_path(line, 150.0)}/>
    <path class="ridge near" d={plot.ridge_path(line, 80.0)}/>
    <path class="ground" fill="url(#hillside-{@gradient})" d={plot.ground_path(line)}/>
    for depth in 1..=4 {
      <path class="contour" d={plot.ground_path(line)} transform="translate(0 {depth * 9})"/>
    }
    for section in ledger.sections(line, length) key section.from {
      <path class="pipe {section.bore.name}" d={plot.pipe_path(line, section.from, section.to)}/>
    }
    <path class="current" d={plot.pipe_path(line, 0, length)}/>
  </svg>
}

view Woods(line: Line) {
  for i, (x, y) in plot.trees(line) key i {
    <span class="tree" style.left="{x}%" style.top="{y}%"></span>
  }
}

view Fittings(line: Line, unit: Unit) {
  <span class="fitting inlet" style.left="{plot.x(0.0)}%" style.top="{plot.ground_y(line, 0)}%">
    <Icon name={icons.arrow_right}/>
  </span>
  <Height line={line} km={0} label="Inlet"/>
  <span
    class="fitting valve"
    style.left="{plot.x(F64(length))}%"
    style.top="{plot.ground_y(line, length)}%"
  >
    <Icon name={if line.is_flowing { icons.arrow_right } else { icons.x }}/>
  </span>
  for km, leg in line.legs key km {
    if leg.pump == 0 { continue }
    <div class="pump" style.left="{plot.x(F64(km) + 0.5)}%" style.top="{plot.midleg_y(line, km)}%">
      <span class="fitting"><Icon name={icons.fan}/></span>
      <span class="boost">
        <span class="word">"Pump "</span>
        "+{words.pressure(leg.pump, unit.nearest())}"
        <span class="sr-only">" at km {km}.5"</span>
      </span>
    </div>
  }
}

// Says how high the ground is at a point, just below the pipe and any pump beside it.
pub view Height(line: Line, km: Km, label: Str) {
  <span
    class="height"
    style.left="{plot.x(F64(km))}%"
    style.top="{plot.hanging_y(line, km)}%"
    style.--room-right={plot.room_right(km)}
  >
    <b>"{line.height(km)} m"</b>
    <small>{label}</small>
  </span>
}

view Ruler() {
  <div class="ruler" aria-hidden="true">
    for km in 0..=length {
      <span style.left="{plot.x(F64(km))}%">
        if km == 0 { "0 km" } else { "{km}" }
      </span>
    }
  </div>
}

// Thirteen labels wouldn't fit on a phone's hills, so these go in a row under the ruler.
view Heights(line: Line) {
  <div class="heights">
    <ol aria-label="Heights in meters">
      for km in 0..=length {
        <li style.left="{plot.x(F64(km))}%">
          <span class="sr-only">"km {km}: "</span>
          <b>"{line.height(km)}"</b>
        </li>
      }
    </ol>
    <small aria-hidden="true">"Height at each kilometer, in m"</small>
  </div>
}

view Sections(line: Line, unit: Unit) {
  <ul
    class="sections"
    aria-label="Pipe sizes"
    style.padding-left="{plot.x(0.0)}%"
    style.padding-right="{100.0 - plot.x(F64(length))}%"
  >
    for section in ledger.sections(line, length) key section.from {
      <li class={section.bore.name} style.flex-grow={section.to - section.from}>
        <span class="sr-only">"km {section.from} to {section.to}: "</span>
        <span>"{section.bore.millimeters} mm pipe"</span>
        <b>"−{words.per_km(line.flowing_loss(section.bore), unit)} {unit.label}/km"</b>
        if not line.is_flowing { <small>"if flowing"</small> }
      </li>
    }
  </ul>
}
