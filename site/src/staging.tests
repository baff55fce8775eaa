// Puts a chosen question on the page, by way of its storage.
import json
import test_tabs { BrowserTab, open_blank_tab, open_tab }
import ./drill { Drill }
import ./line { Effect, Line }
import ./question { Ask, Focus, Question }
import ./stock
import ./weights { Weights }

const slot = "pressure-over-the-hills"

pub fn question_about(line: Line, ask: Ask, effect: Effect = :height) -> Question {
  Question.of(line, ask, Focus { effect, percent: 0 }) else panic("the question isn't fair")
}

// Replaces the drill with a new one that begins with this question.
pub fn stage(tab: BrowserTab, question: Question) {
  saved = json.encode(Drill()).replace(json.encode(stock.opener), json.encode(question))
  tab.store(:local, slot, saved)
}

pub fn open_with(drill: Drill) -> BrowserTab {
  tab = open_tab("/")
  tab.store(:local, slot, json.encode(drill))
  tab
}

pub fn open_at(question: Question) -> BrowserTab {
  tab = open_tab("/")
  stage(tab, question)
  tab
}

pub fn open_by_touch(question: Question, width: Int) -> BrowserTab {
  tab = open_blank_tab()
  tab.add_touch_screen()
  tab.resize(width, 664)
  tab.visit("/")
  stage(tab, question)
  tab
}

// Replaces the weights that were fitted to the newest answer, and any earlier ones that equal them.
pub fn stage_weights(tab: BrowserTab, weights: Weights) {
  saved = tab.stored(:local, slot) else panic("nothing was saved")
  fitted = json.decode<Drill>(saved).weights() else panic("nothing was fitted")
  tab.store(:local, slot, saved.replace(json.encode(fitted), json.encode(weights)))
}
