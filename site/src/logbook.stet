// The list of past answers, any of which can be opened again.
import fields
import extra/data_table
import widgets/dialog
import ./debrief { Debrief }
import ./diagnosis { percent }
import ./drill { Attempt, Drill }
import ./words

data Row {
  number: Int,
  asked: Text,
  decider: Text,
  result: Text,
  height: Int,
  friction: Int,
  pumping: Int,
}

Row is fields.Fields

fn row_for(attempt: Attempt) -> Row {
  kind = match attempt.question.ask {
    :rank(_) => "Ranking"
    :estimate(_) => "Estimate"
    :range(_) => "Range"
  }

  Row {
    number: attempt.number,
    asked: if attempt.question.line.is_flowing { kind } else { "{kind}, flow stopped" },
    decider: attempt.question.focus.effect.label,
    result: if attempt.is_right() { "Right" } else { "Missed" },
    height: attempt.weights.height.percent,
    friction: attempt.weights.friction.percent,
    pumping: attempt.weights.pumping.percent,
  }
}

pub view Logbook(drill: Drill, on.start_over) {
  <section class="sheet logbook">
    <header>
      <h2>"Logbook"</h2>
      if not drill.log.is_empty() {
        <span class="score">"{drill.right_count} right out of {drill.answered_count()}"</span>
        <button on.click={on.start_over()}>"Start over"</button>
      }
    </header>
    if drill.log.is_empty() {
      <p class="empty">
        "Each terrain that you answer will be kept here, so you can look at it again."
      </p>
    } else {
      <p class="muted">
        "Open a terrain to see it again. The percents are your weights just after each answer."
      </p>
      <Attempts attempts={drill.log}/>
    }
  </section>
}

view Attempts(attempts: [Attempt]) {
  var opened: Int? = none
  live rows = attempts.map(row_for)
  live columns = [
    data_table.column("number", "Terrain"),
    data_table.column("asked", "Question"),
    data_table.column("decider", "Decided by"),
    data_table.column("result", "Result", cell_class: "card-top"),
    data_table.column("height", "Height"),
    data_table.column("friction", "Friction"),
    data_table.column("pumping", "Pumping"),
  ]
  live table = data_table.table(@rows, row => "{row.number}", @columns, default_sort: "-number")

  <data_table.Table table={@table} label="Your answers">
    view cell(row, field) {
      match field {
        "number" => <button class="link" on.click={@opened = row.number}>
          "Terrain {row.number}"
        </button>
        "result" => <span class="badge" class.success={row.result == "Right"}>{row.result}</span>
        "height" => "{percent(row.height)}"
        "friction" => "{percent(row.friction)}"
        "pumping" => "{percent(row.pumping)}"
        else => "{@table.cell_text(row, field)}"
      }
    }
  </data_table.Table>
  <data_table.Footer table={@table}/>
  if attempts.first_where(it => some(it.number) == @opened) is some(attempt) {
    <Review attempt={attempt} on.close={@opened = none}/>
  }
}

view Review(attempt: Attempt, on.close) {
  <dialog.Dialog class="sheet review" aria-label="Terrain {attempt.number}" on.close={on.close()}>
    <header class="prompt">
      <h2 tabindex="-1" autofocus>{words.prompt(attempt.question)}</h2>
      <span class="muted">"Terrain {attempt.number}"</span>
    </header>
    <Debrief attempt={attempt} key={attempt.number}>
      <button class="primary" on.click={on.close()}>"Close"</button>
    </Debrief>
  </dialog.Dialog>
}
