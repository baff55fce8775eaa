// An answered question: the pressure line, the true readings, and what decided it.
import icons { Icon }
import ./drill { Attempt }
import ./lesson { lesson }
import ./line { Km, Line, least_pressure, length }
import ./markers { GuessMark, Standpipe }
import ./plot
import ./question { Question }
import ./range { End, Rating, limits, safe_range, setting_km }
import ./scene { Height, Scene }
import ./session
import ./shown_range { round_inward, round_keeping_side, rounding_at }
import ./units { Rounding, Unit }
import ./verdict { verdict }
import ./weights { Weights }
import ./words
import ./working { Working }

// The children are the button that leads on from here.
pub view Debrief(attempt: Attempt, children: view()) {
  var is_stopped = not attempt.question.line.is_flowing
  var is_at_greatest = false
  var shows_expected = false
  var probe: Km = first_probe(attempt.question)
  live unit: Unit = if session.shows_psi { :psi } else { :kpa }
  live question = attempt.question
  live rating: Rating? = if @question.ask is :range(kpa) { kpa } else { none }
  live gauged = gauged_kms(@question)
  live end: End = if @is_at_greatest { :greatest } else { :least }
  live line = fed_line(@question, @end).with_flow(not @is_stopped)
  live rounding = if @rating is some(kpa) {
    rounding_at(@question.line, kpa, @end, @unit)
  } else {
    @unit.nearest()
  }

  // A range is asked about both flows.
  live is_as_asked = @question.ask is :range(_) or @line == @question.line
  live weights: Weights? = if @shows_expected { attempt.weights } else { none }
  live guess: Int? = if @is_as_asked and attempt.reply is :reading(kpa) { kpa } else { none }

  <Scene line={@line} rating={@rating} rounding={@rounding}>
    view switches() {
      <label>
        <input type="checkbox" role="switch" checked={edit @is_stopped}/>"Stop the flow"
      </label>
      <label>
        <input
          type="checkbox"
          role="switch"
          checked={session.shows_psi}
          on.change={session.set_shows_psi(checked)}
        />
        "Show in psi"
      </label>
      if @rating is not none {
        <label>
          <input type="checkbox" role="switch" checked={edit @is_at_greatest}/>"Greatest safe inlet"
        </label>
      }
      <label>
        <input type="checkbox" role="switch" checked={edit @shows_expected}/>"As I see it"
      </label>
    }
    <PressureLine line={@line} rating={@rating} weights={@weights}/>
    <div class="readings" on.pointerup={@probe = plot.nearest_km(100.0 * event.x / event.width)}>
      if @guess is some(kpa) {
        <GuessMark line={@line} km={@question.marks()[0]} kpa={kpa}/>
      }
      for km in @gauged {
        if is_crowded_out(km, @probe) {
          <Standpipe line={@line} km={km} kpa={@line.pressure(km)}></Standpipe>
        } else {
          <Reading
            question={@question}
            line={@line}
            km={km}
            rounding={@rounding}
            is_probed={km == @probe}
          />
        }
      }
      if not @gauged.has(@probe) {
        <Reading
          question={@question}
          line={@line}
          km={@probe}
          rounding={@rounding}
          is_probed={true}
        />
      }
    </div>
  </Scene>
  <Key
    line={@line}
    probe={@probe}
    guess={@guess}
    rating={@rating}
    weights={@weights}
    rounding={@rounding}
  />
  <p class="at-km-marks">{words.at_km_marks(@line, @rounding)}</p>
  <div class="bar">
    <Verdict attempt={attempt} is_as_asked={@is_as_asked} unit={@unit}/>
    children()
  </div>
  <Working question={@question} line={@line} rounding={@rounding} probe={edit @probe}/>
}

// The question's line, except that a range's has this end of it at the inlet.
fn fed_line(question: Question, end: End) -> Line {
  :range(rating) = question.ask else return question.line
  question.line.with_inlet(safe_range(question.line, rating).of(end))
}

// The points that always have a reading. A range has no flags, so it has those that set its ends,
// if there's room for both.
fn gauged_kms(question: Question) -> List<Km> {
  if question.ask is not :range(_) { return question.marks() }
  (low, high) = (setting_km(question.line, :least), setting_km(question.line, :greatest))
  if low == high or is_crowded_out(high, low) { [low] } else { [low, high] }
}

// The sums begin with the lowest point that was asked about.
fn first_probe(question: Question) -> Km {
  if question.ask is :range(_) { return setting_km(question.line, :least) }
  question.true_order().last() else panic("a question has a marked point")
}

// Labels need 2 km between them, so a marked point gives up its own to a reading that's any nearer.
// Those of the far end are pushed in toward the kilometer before it.
fn is_crowded_out(mark: Km, probe: Km) -> Bool {
  mark != probe and (min(mark, length - 1) - min(probe, length - 1)).abs() < 2
}

// The probed point is the one whose sums are listed below the picture.
view Reading(question: Question, line: Line, km: Km, rounding: Rounding, is_probed: Bool) {
  // The inlet's own label takes up the room at km 0 and km 1.
  if km >= 2 { <Height line={line} km={km} label="km {km}"/> }
  <Standpipe line={line} km={km} kpa={line.pressure(km)} class.probed={is_probed}>
    if line == question.line and extreme(question, km) is some(word) {
      <span class="extreme">{word}</span>
    }
    <span class="tag" data-unit={rounding.unit.label}>
      if question.marks().has(km) { <b>{words.point_name(question, km)}</b> }
      {words.reading(line.pressure(km), rounding)}
    </span>
  </Standpipe>
}

fn extreme(question: Question, km: Km) -> Str? {
  if question.ask is not :rank(_) { return none }
  order = question.true_order()
  if order.first() == km { "highest" } else if order.last() == km { "lowest" } else { none }
}

// With weights, this also draws the line that they lead someone to expect, and with a rating, the
// limits that the line has to keep between.
view PressureLine(line: Line, rating: Rating?, weights: Weights?) {
  <svg class="grade" viewBox="0 0 100 100" preserveAspectRatio="none" aria-hidden="true">
    <path class="head" d={plot.head_path(line)}/>
    if rating is some(kpa) {
      <path class="minimum" d={plot.limit_path(line, least_pressure)}/>
      <path class="rating" d={plot.limit_path(line, kpa)}/>
    }
    <path class="true" d={plot.pressure_path(line)}/>
    if weights is some(fitted) {
      <path class="expected" d={plot.expected_path(line, fitted.percents())}/>
    }
  </svg>
}

// This goes below the picture, since a reading can stand anywhere in it.
view Key(
  line: Line,
  probe: Km,
  guess: Int?,
  rating: Rating?,
  weights: Weights?,
  rounding: Rounding,
) {
  unit = rounding.unit

  <ul class="key">
    <li>"Pressure line: its height above the pipe is the pressure"</li>
    if rating is some(kpa) {
      figures = round_inward(limits(kpa), unit)
      <li class="minimum">"Minimum: {words.labeled(figures.least, unit)}"</li>
      <li class="rating">"Rating: {words.labeled(figures.greatest, unit)}"</li>
    }
    if guess is some(kpa) { <li class="guess">"You: {words.reading(kpa, rounding)}"</li> }
    if weights is some(fitted) {
      expected = fitted.percents().expected_kpa(line, probe)
      figure = if rating is some(kpa) {
        round_keeping_side(limits(kpa), expected, rounding)
      } else {
        rounding.figure(expected)
      }
      <li class="expected">
        "Where your weights would put it: {words.labeled(figure, unit)} at km {probe}"
      </li>
    }
  </ul>
}

view Verdict(attempt: Attempt, is_as_asked: Bool, unit: Unit) {
  <div class="verdict" class.right={attempt.is_right()}>
    <Icon name={if attempt.is_right() { icons.circle_check } else { icons.circle_x }}/>
    <p id="verdict" tabindex="-1">
      <b>
        if attempt.is_right() { "Right. " } else { "Not quite. " }
      </b>
      {verdict(attempt, unit: unit)}
    </p>
    <p class="lesson" role="status">{lesson(attempt, unit: unit, is_as_asked: is_as_asked)}</p>
  </div>
}
