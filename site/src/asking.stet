// An open question, with the controls for answering it.
import extra/sortable { Sortable }
import ./line { Km, Line }
import ./markers { Flagpole, Standpipe }
import ./question { Question, Reply, most_pressure, slider_step, tolerance }
import ./ranking { Ranking }
import ./scene { Height, Scene }
import ./words

type Guess = Int where 0 <= it <= most_pressure, "Enter a whole number from 0 to 4,000."

pub view Asking(question: Question, on.reply: Reply) {
  match question.ask {
    :rank(_) => <Rank question={question} on.reply={on.reply(value)}/>
    :estimate(mark) => <Estimate question={question} mark={mark} on.reply={on.reply(value)}/>
  }
}

view Rank(question: Question, on.reply: Reply) {
  var ranking = Ranking(question.marks())
  live reply = @ranking.reply()

  <Scene line={question.line}>
    for km in question.marks() {
      name = words.point_name(question, km)
      place = @ranking.place_of(km)
      <Flagpole line={question.line} km={km}>
        if place is some(at) { <span class="place">{words.places[at]}</span> }
        <button
          class="plain letter"
          aria-label="Point {name}"
          aria-pressed={place is not none}
          on.click={@ranking.pick(km)}
        >
          {name}
        </button>
      </Flagpole>
    }
  </Scene>
  <div class="bar">
    <Hint line={question.line}>
      "Pick the flags from highest pressure to lowest, or drag these into order. "
      <b role="status">
        if @reply is none {
          "{@ranking.picks_needed().with_noun("flag", "flags")} left to pick."
        }
      </b>
    </Hint>
    <div class="lineup">
      <span>"Highest"</span>
      <Sortable
        items={@ranking.order}
        id={km => km}
        name={km => words.point_name(question, km)}
        label="Your ranking, from highest to lowest"
        flow={:across}
        on.move={@ranking.drag(value.id, value.to.index)}
      >
        view row(km) {
          <b class="letter" class.picked={@ranking.place_of(km) is not none}>
            {words.point_name(question, km)}
          </b>
        }
      </Sortable>
      <span>"Lowest"</span>
    </div>
    <button
      class="primary"
      disabled={@reply is none}
      on.click={if @reply is some(reply) { on.reply(reply) }}
    >
      "Check"
    </button>
  </div>
}

view Estimate(question: Question, mark: Km, on.reply: Reply) {
  var guess: Guess? = none

  <Scene line={question.line}>
    if @guess is some(guess) {
      <Height line={question.line} km={mark} label="km {mark}"/>
      <Standpipe class="guess" line={question.line} km={mark} kpa={guess}>
        <span class="tag"><b>"A"</b>"{guess.with_commas()}?"</span>
      </Standpipe>
    } else {
      <Flagpole line={question.line} km={mark}><b class="letter">"A"</b></Flagpole>
    }
  </Scene>
  <form class="bar" on.submit={if @guess is some(guess) { on.reply(:reading(guess)) }}>
    <Hint line={question.line}>
      "Slide, or type a whole number up to {most_pressure.with_commas()}. Within {tolerance} kPa counts as right."
    </Hint>
    <div class="estimate">
      <input
        type="range"
        aria-label="Slide your estimate"
        min="0"
        max={most_pressure}
        step={slider_step}
        value={@guess else 0}
        on.input={@guess = Guess.of(value)}
      />
      <span class="input">
        <input
          aria-label="Your estimate"
          inputmode="numeric"
          autocomplete="off"
          value={edit @guess}
        />
        <span>"kPa"</span>
      </span>
    </div>
    <button class="primary" disabled={@guess is none}>"Check"</button>
  </form>
}

// The picture alone doesn't say what the pumps do while the flow is stopped.
view Hint(line: Line, children: view()) {
  <p class="hint">
    if not line.is_flowing { <b>"The far valve is shut, and the pumps are still on. "</b> }
    children()
  </p>
}
