// Puts a chosen question on the page, by way of its storage.
import json
import test_tabs { BrowserTab, open_blank_tab, open_tab }
import ./drill { Drill }
import ./question { Question }
import ./stock
import ./weights { Weights }

// These aren't taken from session.stet, since a change there would lose what learners have saved.
pub const drill_key = "pressure-over-the-hills"
pub const psi_key = "{drill_key}-psi"

pub fn saved_text(tab: BrowserTab) -> Text {
  tab.stored(:local, drill_key) else panic("nothing was saved")
}

// Replaces the drill with a new one that begins with this question.
pub fn stage(tab: BrowserTab, question: Question) {
  saved = json.encode(Drill()).replace(json.encode(stock.opener), json.encode(question))
  tab.store(:local, drill_key, saved)
}

pub fn open_with(drill: Drill) -> BrowserTab {
  tab = open_tab("/")
  tab.store(:local, drill_key, json.encode(drill))
  tab
}

pub fn open_at(question: Question) -> BrowserTab {
  tab = open_tab("/")
  stage(tab, question)
  tab
}

pub fn open_by_touch(question: Question, width: Int) -> BrowserTab {
  tab = open_blank_tab()
  tab.add_touch_screen()
  tab.resize(width, 664)
  tab.visit("/")
  stage(tab, question)
  tab
}

// Replaces the weights that were fitted to the newest answer, and any earlier ones that equal them.
pub fn stage_weights(tab: BrowserTab, weights: Weights) {
  saved = saved_text(tab)
  fitted = json.decode<Drill>(saved).weights() else panic("nothing was fitted")
  tab.store(:local, drill_key, saved.replace(json.encode(fitted), json.encode(weights)))
}
