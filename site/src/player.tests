// Plays the page as a person would, knowing only what's on the screen. It shares no arithmetic with
// the page.
import test_tabs { BrowserTab, css, open_tab, role }

pub data Pipe { from: Int, to: Int, loss: Int }
pub data Pump { after_km: Int, boost: Int }
pub data Mark { letter: Text, km: Int, height: Int }

pub data Figures {
  inlet_pressure: Int?,
  inlet_height: Int,
  weight: Int,
  is_flowing: Bool,
  pipes: List<Pipe>,
  pumps: List<Pump>,
}

// The whole numbers in a text, without their signs.
pub fn numbers(text: Str) -> List<Int> {
  var spaced = ""
  for c in text.replace(",", "").chars {
    spaced.push_char(if c.is_digit() { c } else { ' ' })
  }

  spaced.words().list().filter_map(word => word.to_int())
}

// The pressures, gains and losses in a text, which are all its numbers but the kilometers.
pub fn pressures_in(text: Str) -> List<Int> {
  text.lower_ascii()
    .replace("km ", "km")
    .words()
    .list()
    .filter(word => not word.starts_with("km"))
    .flat_map(word => numbers(word))
}

fn numbers_in(tab: BrowserTab, selector: Str) -> List<List<Int>> {
  tab.texts(css(selector)).map(text => numbers(text))
}

pub fn read_line(tab: BrowserTab) -> Figures {
  givens = numbers_in(tab, ".givens dd")
  Figures {
    inlet_pressure: givens[0].first(),
    inlet_height: numbers_in(tab, ".height")[0][0],
    weight: givens[1][0],
    is_flowing: not tab.is_visible("Stopped"),
    pipes: numbers_in(tab, ".sections li").map(it => Pipe { from: it[0], to: it[1], loss: it[3] }),
    pumps: numbers_in(tab, ".boost").map(it => Pump { after_km: it[1], boost: it[0] }),
  }
}

pub fn read_marks(tab: BrowserTab) -> List<Mark> {
  labels = numbers_in(tab, ".height")[1..]
  List.filled_by(labels.size, i => Mark {
    letter: "ABCD"[i..i + 1],
    height: labels[i][0],
    km: labels[i][1],
  })
}

pub fn read_verdict(tab: BrowserTab) -> Text { tab.texts(css("#verdict")).join("") }

pub fn read_lesson(tab: BrowserTab) -> Text { tab.texts(css(".lesson")).join("") }

pub fn Figures.pressure(self, mark: Mark, height: Int = 100, friction: Int = 100) -> Int {
  (@inlet_pressure else panic("the inlet's pressure is hidden")) + @gain(mark, height, friction)
}

fn Figures.gain(self, mark: Mark, height: Int, friction: Int) -> Int {
  var gain = -(mark.height - @inlet_height) * @weight * height / 100
  for pipe in @pipes {
    km = max(0, min(pipe.to, mark.km) - pipe.from)
    if @is_flowing { gain -= km * pipe.loss * friction / 100 }
  }

  gain + @pumps.filter(pump => pump.after_km < mark.km).sum(pump => pump.boost)
}

pub fn pick(tab: BrowserTab, letters: Str) {
  for letter in letters.chars { tab.click("Point {letter}") }
}

// Picks these flags in turn, and gives that as the answer.
pub fn rank(tab: BrowserTab, letters: Str) {
  pick(tab, letters)
  tab.click("Check")
}

pub fn give_estimate(tab: BrowserTab, kpa: Int) {
  tab.type("Your estimate", "{kpa}")
  tab.click("Check")
}

pub fn give_range(tab: BrowserTab, least: Int, greatest: Int) {
  tab.type("Your least safe pressure", "{least}")
  tab.type("Your greatest safe pressure", "{greatest}")
  tab.click("Check")
}

pub fn open_logbook(tab: BrowserTab) { tab.click(role(:tab, "Logbook")) }

pub fn reopen_terrain(tab: BrowserTab, number: Int) {
  open_logbook(tab)
  tab.click("Terrain {number}")
}

// Puts a finger on a slider, this share of the way along it, and gives the point that it's at.
pub fn touch(tab: BrowserTab, slider: Str, share: F64) -> (F64, F64) {
  box = tab.bounding_box(slider)
  tab.finger_down(slider, share * box.width, box.height / 2.0)
  (share * box.width, box.height / 2.0)
}

fn answer_range(tab: BrowserTab, height: Int, friction: Int) {
  points = numbers_in(tab, ".heights li").map(it => Mark { letter: "", km: it[0], height: it[1] })
  gains = [true, false]
    .flat_map(is_flowing => {
      line = Figures { ..read_line(tab), is_flowing }
      points.map(point => line.gain(point, height, friction))
    })
    .sorted()
  givens = numbers_in(tab, ".givens dd")
  (minimum, rating) = (givens[3][0], givens[4][0])
  give_range(tab, minimum - gains[0], rating - gains[gains.size - 1])
}

// Answers the open question, counting height and friction at these percents.
pub fn answer(tab: BrowserTab, height: Int = 100, friction: Int = 100) {
  if tab.is_visible("What inlet pressures are safe?") { return answer_range(tab, height, friction) }
  (line, marks) = (read_line(tab), read_marks(tab))
  if marks.size == 1 {
    kpa = line.pressure(marks[0], height: height, friction: friction)
    give_estimate(tab, kpa.clamp(0, 4000))
  } else {
    ranked = marks.sorted_by(mark => -line.pressure(mark, height: height, friction: friction))
    rank(tab, ranked.map(mark => mark.letter).join(""))
  }
}

// Terrain 1, answered by someone who thinks that pressure just falls along the line.
pub fn after_naive_answer() -> BrowserTab {
  tab = open_tab("/")
  rank(tab, "ABC")
  tab
}

// The second question is always an estimate.
pub fn at_second_question() -> BrowserTab {
  tab = after_naive_answer()
  tab.click("Next terrain")
  tab
}
