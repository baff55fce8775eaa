// An open question, with the controls for answering it.
import extra/sortable { Sortable }
import ./line { Km, Line, most_pressure }
import ./markers { Flagpole, Standpipe }
import ./question { Question, Reply, slider_step, tolerance }
import ./range { Rating, margin }
import ./ranking { Ranking }
import ./scene { Height, Scene }
import ./shown_range { shown_limits }
import ./slider { Slider }
import ./words

type Guess = Int where 0 <= it <= most_pressure, "Enter a whole number from 0 to 4,000."

pub view Asking(question: Question, on.reply: Reply) {
  match question.ask {
    :rank(_) => <Rank question={question} on.reply={on.reply(value)}/>
    :estimate(mark) => <Estimate question={question} mark={mark} on.reply={on.reply(value)}/>
    :range(rating) => <SafeRange line={question.line} rating={rating} on.reply={on.reply(value)}/>
  }
}

view Rank(question: Question, on.reply: Reply) {
  var ranking = Ranking(question.marks())
  live reply = @ranking.reply()

  <Scene line={question.line}>
    for km in question.marks() {
      name = words.point_name(question, km)
      place = @ranking.place_of(km)
      <Flagpole line={question.line} km={km}>
        if place is some(at) { <span class="place">{words.places[at]}</span> }
        <button
          class="plain letter"
          aria-label="Point {name}"
          aria-pressed={place is not none}
          on.click={@ranking.pick(km)}
        >
          {name}
        </button>
      </Flagpole>
    }
  </Scene>
  <div class="bar">
    <Hint line={question.line}>
      "Pick the flags from highest pressure to lowest, or drag these into order. "
      <b role="status">
        if @reply is none {
          "{@ranking.picks_needed().with_noun("flag", "flags")} left to pick."
        }
      </b>
    </Hint>
    <div class="lineup">
      <span>"Highest"</span>
      <Sortable
        items={@ranking.order}
        id={km => km}
        name={km => words.point_name(question, km)}
        label="Your ranking, from highest to lowest"
        flow={:across}
        on.move={@ranking.drag(value.id, value.to.index)}
      >
        view row(km) {
          <b class="letter" class.picked={@ranking.place_of(km) is not none}>
            {words.point_name(question, km)}
          </b>
        }
      </Sortable>
      <span>"Lowest"</span>
    </div>
    <button
      class="primary"
      disabled={@reply is none}
      on.click={if @reply is some(reply) { on.reply(reply) }}
    >
      "Check"
    </button>
  </div>
}

view Estimate(question: Question, mark: Km, on.reply: Reply) {
  var guess: Guess? = none

  <Scene line={question.line}>
    if @guess is some(guess) {
      <Height line={question.line} km={mark} label="km {mark}"/>
      <Standpipe class="guess" line={question.line} km={mark} kpa={guess}>
        <span class="tag" data-unit="kPa"><b>"A"</b>"{guess.with_commas()}?"</span>
      </Standpipe>
    } else {
      <Flagpole line={question.line} km={mark}><b class="letter">"A"</b></Flagpole>
    }
  </Scene>
  <form class="bar" on.submit={if @guess is some(guess) { on.reply(:reading(guess)) }}>
    <Hint line={question.line}>
      "Slide, or type a whole number up to {most_pressure.with_commas()}. Within {tolerance} kPa counts as right."
    </Hint>
    <Entry name="estimate" guess={edit @guess}/>
    <button class="primary" disabled={@guess is none}>"Check"</button>
  </form>
}

view SafeRange(line: Line, rating: Rating, on.reply: Reply) {
  var least: Guess? = none
  var greatest: Guess? = none
  live reply: Reply? = if @least is some(low) and @greatest is some(high) {
    :range(low, high)
  } else {
    none
  }

  <Scene
    line={line}
    limits={shown_limits(rating, :kpa)}
    lists_heights={true}
    hides_inlet={true}
  ></Scene>
  <form class="bar" on.submit={if @reply is some(reply) { on.reply(reply) }}>
    <Hint line={line}>
      <b>
        "Every kilometer needs at least the minimum and at most the rating, flowing and stopped. "
      </b>
      "When it's stopped, the far valve is shut and the pumps stay on. Slide, or type whole numbers up to {most_pressure.with_commas()}. Each is right at its true end, or up to {margin} kPa inside it."
    </Hint>
    <div class="ends">
      <span>"Least"</span>
      <Entry name="least safe pressure" guess={edit @least}/>
      <span>"Greatest"</span>
      <Entry name="greatest safe pressure" guess={edit @greatest}/>
    </div>
    <button class="primary" disabled={@reply is none}>"Check"</button>
  </form>
}

// A slider and a field, either of which sets the same pressure.
view Entry(name: Str, edit guess: Guess?) {
  <div class="estimate">
    <Slider
      class="slider"
      aria-label="Slide your {name}"
      max={most_pressure}
      step={slider_step}
      figure={@guess else 0}
      on.slide={@guess = Guess.of(value)}
    />
    <span class="input">
      <input aria-label="Your {name}" inputmode="numeric" autocomplete="off" value={edit @guess}/>
      <span>"kPa"</span>
    </span>
  </div>
}

// The picture alone doesn't say what the pumps do while the flow is stopped.
view Hint(line: Line, children: view()) {
  <p class="hint">
    if not line.is_flowing { <b>"The far valve is shut, and the pumps are still on. "</b> }
    children()
  </p>
}
