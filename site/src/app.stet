import icons { Icon }
import widgets/dialog
import widgets/tabs
import ./asking { Asking }
import ./debrief { Debrief }
import ./help { Help }
import ./logbook { Logbook }
import ./profile { Profile }
import ./session
import ./words

table Screen | label: Str {
  drill      | "Drill"
  logbook    | "Logbook"
}

// No handler erases the logbook unless the learner has just agreed to it.
claim before session.start_over() { dialog.confirm returned true }

var screen = Screen.drill

action start_over() {
  skip if running

  detail = "This erases your answers and the weights that were fitted to them."
  if await dialog.confirm("Start over?", detail: detail, accept: "Erase", is_destructive: true) {
    @screen = :drill
    session.start_over()
  }
}

view Page() {
  var shows_help = false

  <div class="page">
    <header class="masthead">
      <h1><Icon name={icons.mountain}/>"Pressure Over the Hills"</h1>
      <tabs.Tabs
        id="screens"
        aria-label="Screens"
        items={Screen.all}
        selected={@screen}
        on.select={@screen = value}
      >
        view label(screen) { {screen.label} }
      </tabs.Tabs>
      <button class="ghost" on.click={@shows_help = true}>
        <Icon name={icons.book_open}/>"How it works"
      </button>
    </header>
    <main>
      if session.is_unreadable {
        <p class="alert warning" role="alert">
          "The drill that was saved in this browser couldn't be read, so this is a new one."
        </p>
      }
      <tabs.Panel id="screens" class="drill">
        // The question is only hidden, so a look at the logbook doesn't lose half an answer.
        <div hidden={@screen != :drill}><Round key={session.drill.question}/></div>
        if @screen == :logbook {
          <Logbook drill={session.drill} on.start_over={start_over()}/>
        }
        <Profile drill={session.drill}/>
      </tabs.Panel>
    </main>
    if @shows_help { <Help on.close={@shows_help = false}/> }
    <dialog.ConfirmDialog/>
  </div>
}

view Round() {
  live question = session.drill.question

  <section class="sheet">
    <header class="prompt">
      <h2 id="prompt" tabindex="-1">{words.prompt(@question)}</h2>
      <span class="muted">"Terrain {session.drill.number}"</span>
    </header>
    if session.drill.answered() is some(attempt) {
      if @screen != :drill { return }
      <Debrief attempt={attempt} key={attempt.number}>
        // This takes the place of "Check", so half of a double click mustn't skip the answer.
        <button class="primary" on.click={if event.click_count < 2 { session.advance() }}>
          "Next terrain"
        </button>
      </Debrief>
    } else {
      <Asking question={@question} on.reply={session.answer(@question, value)}/>
    }
  </section>
}
