import icons { Icon }
import ./asking { Asking }
import ./debrief { Debrief }
import ./profile { Profile }
import ./session
import ./words

view Page() {
  <div class="page">
    <header class="masthead">
      <h1><Icon name={icons.mountain}/>"Pressure Over the Hills"</h1>
    </header>
    <main class="drill">
      <Round key={session.drill.question}/>
      <Profile drill={session.drill}/>
    </main>
  </div>
}

view Round() {
  live question = session.drill.question

  <section class="sheet">
    <header class="prompt">
      <h2 id="prompt" tabindex="-1">{words.prompt(@question)}</h2>
      <span class="muted">"Terrain {session.drill.number}"</span>
    </header>
    if session.drill.answered() is some(attempt) {
      <Debrief attempt={attempt} key={attempt.number}>
        // This takes the place of "Check", so half of a double click mustn't skip the answer.
        <button class="primary" on.click={if event.click_count < 2 { session.advance() }}>
          "Next terrain"
        </button>
      </Debrief>
    } else {
      <Asking question={@question} on.reply={session.answer(@question, value)}/>
    }
  </section>
}
