// The panel that shows how much of each effect the learner counts, and how that has changed.
import icons { Icon }
import ./diagnosis { advice, diagnosis, percent }
import ./drill { Attempt, Drill }
import ./line { Effect }
import ./weights { Weight }

// The trend has room for this many answers.
const trend_length = 20

pub view Profile(drill: Drill) {
  live weights = drill.weights()

  <aside class="sheet" aria-labelledby="profile">
    <header>
      <h2 id="profile">"How much you count"</h2>
      if @weights is some(weights) {
        <p class="diagnosis" class.settled={weights.are_settled()}>{diagnosis(weights)}</p>
      } else {
        <p class="muted">
          "Three things set the pressure. Your answers will show how much weight you give to each."
        </p>
      }
    </header>
    for effect in Effect.all {
      <Meter effect={effect} weight={@weights?.of(effect)}/>
    }
    if drill.log.size >= 2 {
      <Trend attempts={drill.log[max(0, drill.log.size - trend_length)..]}/>
    }
    if drill.answered() is some(attempt) {
      effect = attempt.next_plan().focus.effect
      <p class="next effect-{effect.name}">
        <Icon name={icons.mountain}/>
        <span>"On the next terrain, " <b>{effect.name}</b> " will decide the answer."</span>
      </p>
    }
  </aside>
}

// How far along a scale a weight lies, from 0 to 100. Weights below nothing are rare, so they share
// the first tenth.
fn position(weight: Int) -> F64 {
  if weight < 0 { F64(100 + weight) / 10.0 } else { F64(100 + 6 * weight) / 10.0 }
}

view Meter(effect: Effect, weight: Weight?) {
  <section class="meter effect-{effect.name}">
    <h3>{effect.label}</h3>
    if weight is some(it) {
      if it.doubt() > 0 {
        <small class="range">"likely {percent(it.low)} to {percent(it.high)}"</small>
      }
      <b class="figure">{percent(it.percent)}</b>
    }
    <div class="scale" aria-hidden="true">
      if weight is some(it) {
        <span
          class="band"
          style.left="{position(it.low)}%"
          style.right="{100.0 - position(it.high)}%"
        ></span>
        <span class="dot" style.left="{position(it.percent)}%"></span>
      }
      <span class="tick" style.left="{position(0)}%">"ignored"</span>
      <span class="tick" style.left="{position(100)}%">"in full"</span>
    </div>
    <p>{advice(effect)}</p>
  </section>
}

view Trend(attempts: [Attempt]) {
  <figure class="trend">
    <figcaption>"Over your last {attempts.size} answers"</figcaption>
    <svg viewBox="0 0 300 100" role="img" aria-label="Your weights after each answer">
      for level in [0, 100] {
        <line x1="36" x2="300" y1={100.0 - position(level)} y2={100.0 - position(level)}/>
        <text x="31" y={104.0 - position(level)}>"{level}%"</text>
      }
      for effect in Effect.all {
        <polyline class="effect-{effect.name}" points={trend_points(attempts, effect)}/>
      }
    </svg>
  </figure>
}

fn trend_points(attempts: [Attempt], effect: Effect) -> Text {
  step = 256.0 / F64(max(1, attempts.size - 1))
  points = List.filled_by(attempts.size, i => {
    "{(40.0 + step * F64(i)).round_to(1)},{100.0 - position(attempts[i].weights.of(effect).percent)}"
  })

  points.join(" ")
}
