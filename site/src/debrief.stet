// An answered question: the pressure line, the true readings, and what decided it.
import icons { Icon }
import ./drill { Attempt }
import ./line { Km, Line, length }
import ./markers { GuessMark, Standpipe }
import ./plot
import ./question { Question }
import ./range { setting_km }
import ./scene { Height, Scene }
import ./weights { Weights }
import ./words
import ./working { Working }

// The children are the button that leads on from here.
pub view Debrief(attempt: Attempt, children: view()) {
  var is_stopped = not attempt.question.line.is_flowing
  var shows_expected = false
  var probe: Km = first_probe(attempt.question)
  live question = attempt.question
  live line = @question.line.with_flow(not @is_stopped)

  // A range is asked about both flows.
  live is_as_asked = @question.ask is :range(_) or @line == @question.line
  live weights: Weights? = if @shows_expected { attempt.weights } else { none }
  live guess: Int? = if @is_as_asked and attempt.reply is :reading(kpa) { kpa } else { none }

  <Scene line={@line}>
    view switches() {
      <label>
        <input type="checkbox" role="switch" checked={edit @is_stopped}/>"Stop the flow"
      </label>
      <label>
        <input type="checkbox" role="switch" checked={edit @shows_expected}/>"As I see it"
      </label>
    }
    <PressureLine line={@line} weights={@weights}/>
    <div class="readings" on.pointerup={@probe = plot.nearest_km(100.0 * event.x / event.width)}>
      if @guess is some(kpa) {
        <GuessMark line={@line} km={@question.marks()[0]} kpa={kpa}/>
      }
      for km in @question.marks() {
        if is_crowded_out(km, @probe) {
          <Standpipe line={@line} km={km} kpa={@line.pressure(km)}></Standpipe>
        } else {
          <Reading question={@question} line={@line} km={km} is_probed={km == @probe}/>
        }
      }
      if not @question.marks().has(@probe) {
        <Reading question={@question} line={@line} km={@probe} is_probed={true}/>
      }
    </div>
  </Scene>
  <Key line={@line} probe={@probe} guess={@guess} weights={@weights}/>
  <p class="whole-line">{words.whole_line(@line)}</p>
  <div class="bar">
    <Verdict attempt={attempt} is_as_asked={@is_as_asked}/>
    children()
  </div>
  <Working question={@question} line={@line} probe={edit @probe}/>
}

// The sums begin with the lowest point that was asked about.
fn first_probe(question: Question) -> Km {
  if question.ask is :range(_) { return setting_km(question.line, :least) }
  question.true_order().last() else panic("a question has a marked point")
}

// Labels need 2 km between them, so a marked point gives up its own to a reading that's any nearer.
// Those of the far end are pushed in toward the kilometer before it.
fn is_crowded_out(mark: Km, probe: Km) -> Bool {
  mark != probe and (mark - min(probe, length - 1)).abs() < 2
}

// The probed point is the one whose sums are listed below the picture.
view Reading(question: Question, line: Line, km: Km, is_probed: Bool) {
  // The inlet's own label takes up the room at km 0 and km 1.
  if km >= 2 { <Height line={line} km={km} label="km {km}"/> }
  <Standpipe line={line} km={km} kpa={line.pressure(km)} class.probed={is_probed}>
    if line == question.line and extreme(question, km) is some(word) {
      <span class="extreme">{word}</span>
    }
    <span class="tag">
      if question.marks().has(km) { <b>{words.point_name(question, km)}</b> }
      {line.pressure(km).with_commas()}
    </span>
  </Standpipe>
}

fn extreme(question: Question, km: Km) -> Str? {
  if question.ask is :estimate(_) { return none }
  order = question.true_order()
  if order.first() == km { "highest" } else if order.last() == km { "lowest" } else { none }
}

// With weights, this also draws the line that they lead someone to expect.
view PressureLine(line: Line, weights: Weights?) {
  <svg class="grade" viewBox="0 0 100 100" preserveAspectRatio="none" aria-hidden="true">
    <path class="head" d={plot.head_path(line)}/>
    <path class="true" d={plot.pressure_path(line)}/>
    if weights is some(fitted) {
      <path class="expected" d={plot.expected_path(line, fitted)}/>
    }
  </svg>
}

// This goes below the picture, since a reading can stand anywhere in it.
view Key(line: Line, probe: Km, guess: Int?, weights: Weights?) {
  <ul class="key">
    <li>"Pressure line: its height above the pipe is the pressure"</li>
    if guess is some(kpa) { <li class="guess">"You: {kpa.with_commas()}"</li> }
    if weights is some(fitted) {
      <li class="expected">
        "Where your weights would put it: {words.kpa(fitted.expected(line, probe))} at km {probe}"
      </li>
    }
  </ul>
}

view Verdict(attempt: Attempt, is_as_asked: Bool) {
  <div class="verdict" class.right={attempt.is_right()}>
    <Icon name={if attempt.is_right() { icons.circle_check } else { icons.circle_x }}/>
    <p id="verdict" tabindex="-1">
      <b>
        if attempt.is_right() { "Right. " } else { "Not quite. " }
      </b>
      {words.verdict(attempt)}
    </p>
    <p class="lesson" role="status">
      if is_as_asked {
        {words.lesson(attempt)}
      } else if attempt.question.line.is_flowing {
        "That was with the flow on. Now it's stopped, so friction takes nothing and the line lies level."
      } else {
        "That was with the flow stopped. Now it's on, so friction tips the line downstream."
      }
    </p>
  </div>
}
