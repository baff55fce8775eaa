// An answered question: the pressure line, the true readings, and what decided it.
import icons { Icon }
import ./drill { Attempt }
import ./expectation { Percents }
import ./lesson { lesson }
import ./line { Km, Line }
import ./markers { GuessMark, Standpipe }
import ./plot
import ./scene { Height, Scene }
import ./session
import ./showing { Gauge, Guess, Showing, Switches, is_crowded_out, showing }
import ./shown_range { Limit }
import ./units { Rounding, Unit }
import ./verdict { verdict }
import ./words
import ./working { Working }

// The children are the button that leads on from here.
pub view Debrief(attempt: Attempt, children: view()) {
  var is_stopped = not attempt.question.line.is_flowing
  var is_at_greatest = false
  var shows_expected = false
  live shown = showing(attempt, Switches {
    is_stopped: @is_stopped,
    shows_psi: session.shows_psi,
    is_at_greatest: @is_at_greatest,
    shows_expected: @shows_expected,
  })

  // Most switches leave the line as it is, so this saves comparing it again for each part.
  live line = @shown.line

  // The point whose sums are listed below the picture.
  var probe: Km = @shown.first_probe

  <Scene
    line={@line}
    rounding={@shown.rounding}
    limits={@shown.limits}
    lists_heights={@shown.lists_heights}
  >
    view switches() {
      <label>
        <input type="checkbox" role="switch" checked={edit @is_stopped}/>"Stop the flow"
      </label>
      <label>
        <input
          type="checkbox"
          role="switch"
          checked={session.shows_psi}
          on.change={session.set_shows_psi(checked)}
        />
        "Show in psi"
      </label>
      if @shown.can_switch_ends {
        <label>
          <input type="checkbox" role="switch" checked={edit @is_at_greatest}/>"Greatest safe inlet"
        </label>
      }
      <label>
        <input type="checkbox" role="switch" checked={edit @shows_expected}/>"As I see it"
      </label>
    }
    <PressureLine line={@line} limits={@shown.limits} percents={@shown.expected?.percents}/>
    <Readings
      line={@line}
      gauges={@shown.gauges}
      guess={@shown.guess}
      rounding={@shown.rounding}
      probe={edit @probe}
    />
  </Scene>
  <Key shown={@shown} probe={@probe}/>
  <p class="at-km-marks">{words.at_km_marks(@line, @shown.rounding)}</p>
  <div class="bar">
    <Verdict attempt={attempt} is_as_asked={@shown.is_as_asked} unit={@shown.rounding.unit}/>
    children()
  </div>
  <Working question={attempt.question} line={@line} rounding={@shown.rounding} probe={edit @probe}/>
}

// With percents, this also draws the line that they lead someone to expect.
view PressureLine(line: Line, limits: [Limit], percents: Percents?) {
  <svg class="grade" viewBox="0 0 100 100" preserveAspectRatio="none" aria-hidden="true">
    <path class="head" d={plot.head_path(line)}/>
    for limit in limits {
      <path class={limit.kind.name} d={plot.limit_path(line, limit.kpa)}/>
    }
    <path class="true" d={plot.pressure_path(line)}/>
    if percents is some(counted) {
      <path class="expected" d={plot.expected_path(line, counted)}/>
    }
  </svg>
}

view Readings(line: Line, gauges: [Gauge], guess: Guess?, rounding: Rounding, edit probe: Km) {
  <div class="readings" on.pointerup={@probe = plot.nearest_km(100.0 * event.x / event.width)}>
    if guess is some(it) { <GuessMark line={line} km={it.km} kpa={it.kpa}/> }
    for gauge in gauges {
      if is_crowded_out(gauge.km, @probe) {
        <Standpipe line={line} km={gauge.km} kpa={line.pressure(gauge.km)}></Standpipe>
      } else {
        <Reading line={line} gauge={gauge} rounding={rounding} is_probed={gauge.km == @probe}/>
      }
    }
    if not gauges.any(gauge => gauge.km == @probe) {
      <Reading line={line} gauge={Gauge { km: @probe }} rounding={rounding} is_probed={true}/>
    }
  </div>
}

view Reading(line: Line, gauge: Gauge, rounding: Rounding, is_probed: Bool) {
  km = gauge.km

  // The inlet's own label takes up the room at km 0 and km 1.
  if km >= 2 { <Height line={line} km={km} label="km {km}"/> }
  <Standpipe line={line} km={km} kpa={line.pressure(km)} class.probed={is_probed}>
    if gauge.extreme is some(word) { <span class="extreme">{word}</span> }
    <span class="tag" data-unit={rounding.unit.label}>
      if gauge.letter is some(letter) { <b>{letter}</b> }
      {words.reading(line.pressure(km), rounding)}
    </span>
  </Standpipe>
}

// This goes below the picture, since a reading can stand anywhere in it.
view Key(shown: Showing, probe: Km) {
  unit = shown.rounding.unit

  <ul class="key">
    <li>"Pressure line: its height above the pipe is the pressure"</li>
    for limit in shown.limits {
      <li class={limit.kind.name}>
        "{limit.kind.short_label}: {words.labeled(limit.figure, unit)}"
      </li>
    }
    if shown.guess is some(guess) { <li class="guess">"You: {guess.figure.with_commas()}"</li> }
    if shown.expected is some(expected) {
      <li class="expected">
        "Where your weights would put it: {words.labeled(expected.figures[probe], unit)} at km {probe}"
      </li>
    }
  </ul>
}

view Verdict(attempt: Attempt, is_as_asked: Bool, unit: Unit) {
  <div class="verdict" class.right={attempt.is_right()}>
    <Icon name={if attempt.is_right() { icons.circle_check } else { icons.circle_x }}/>
    <p id="verdict" tabindex="-1">
      <b>
        if attempt.is_right() { "Right. " } else { "Not quite. " }
      </b>
      {verdict(attempt, unit: unit)}
    </p>
    <p class="lesson" role="status">{lesson(attempt, unit: unit, is_as_asked: is_as_asked)}</p>
  </div>
}
