// What makes a question fair, what makes an effect decide it, and how a reply is marked.
import json { Json }
import ./expectation { ExpectedRange, Percents, all_changes }
import ./line { Effect, Km, Kpa, Line, least_pressure, length, most_pressure }
import ./range { End, Range, Rating, flowing_range, least_width, margin, safe_range }

// Points to be ranked differ by at least this many kPa.
pub const least_gap = 150

// An estimate is right if it's within this many kPa.
pub const tolerance = 100

// The slider gives an estimate in steps of this many kPa.
pub const slider_step = 10

// A weight of this percent or less counts as underrating an effect.
pub const underrated_percent = 80

// The pressure line stays below this many meters, so that it fits in the picture.
pub const ceiling = 460

// A range asks for the inlet's pressure, so the one that its line has is never shown or used.
pub type Ask = rank(marks: List<Km>) | estimate(mark: Km) | range(rating: Rating)

// An order runs from the highest pressure to the lowest.
pub type Reply = order(List<Km>) | reading(Kpa) | range(least: Kpa, greatest: Kpa)

// A reply together with what was asked, so that the code for each kind has the parts of both.
pub type Response =
  | ranking(given: List<Km>)
  | estimate(mark: Km, given: Kpa)
  | range(rating: Rating, given: Range)

// The percent of an effect that someone counts, if they don't make too much of it.
pub type Share = Int where -100 <= it <= 100

// A question is built to catch anyone who counts the effect at this percent of its size, or less.
pub data Focus { effect: Effect, percent: Share } where 0 <= percent < 100

// The mildest neglect that has to be caught.
pub fn Focus.percents(self) -> Percents { Percents.counting(@effect, @percent) }

pub type Question { pub readonly line: Line, pub readonly ask: Ask, pub readonly focus: Focus }
  claim is_workable(@line)
  claim is_clear(@line, @ask)
  claim is_decisive(@line, @ask, @focus)
  claim is_usable(@line, @ask)

pub Question is Json
pub Reply is Json

pub fn Question.of(line: Line, ask: Ask, focus: Focus) -> Question? {
  claim (result is not none)
    == (is_workable(line)
      and is_clear(line, ask)
      and is_decisive(line, ask, focus)
      and is_usable(line, ask))
  claim if result is some(it) { it.line == line and it.ask == ask and it.focus == focus }

  if not is_usable(line, ask) { return none }
  if not (is_clear(line, ask) and is_decisive(line, ask, focus) and is_workable(line)) {
    return none
  }

  Question { line, ask, focus }
}

// The learner can start and stop the flow after answering, so a line has to work both ways.
fn is_workable(line: Line) -> Bool {
  (flowing, stopped) = (line.with_flow(true), line.with_flow(false))
  for km in 0..=length {
    // Leaving out the pump just passed keeps its intake under pressure too.
    boost = if km == 0 { 0 } else { line.legs[km - 1].pump }
    if flowing.pressure(km) - boost < least_pressure { return false }
    if stopped.pressure(km) > most_pressure { return false }
    if stopped.grade(km) > ceiling * line.liquid.weight { return false }
  }

  true
}

// Whether a range is wide enough, and the line works at every inlet pressure in it. All pressures
// rise with the inlet's, so it's enough to try the two ends.
fn is_usable(line: Line, ask: Ask) -> Bool {
  :range(rating) = ask else return true
  Range { least, greatest } = safe_range(line, rating)
  if not line.is_flowing or greatest - least < least_width { return false }
  (lowest, highest) = (line.with_inlet(least), line.with_inlet(greatest).with_flow(false))

  // A pump's outlet is halfway along its leg, so the kilometer before it has to take the boost too.
  for km, leg in line.legs {
    if highest.pressure(km) + leg.pump > rating { return false }
  }

  is_workable(lowest) and is_workable(highest)
}

fn is_clear(line: Line, ask: Ask) -> Bool {
  :rank(marks) = ask else return true
  if not (2 <= marks.size <= 4) { return false }
  for later in 1..marks.size {
    for earlier in 0..later {
      gap = line.pressure(marks[earlier]) - line.pressure(marks[later])
      if marks[earlier] >= marks[later] or gap.abs() < least_gap { return false }
    }
  }

  true
}

// Whether the first point has the higher pressure, but seems to have the lower.
pub fn is_swapped(line: Line, high: Km, low: Km, percents: Percents) -> Bool {
  line.pressure(high) > line.pressure(low)
    and percents.expected_hundredths(line, high) < percents.expected_hundredths(line, low)
}

fn is_decisive(line: Line, ask: Ask, focus: Focus) -> Bool {
  match ask {
    :rank(marks) =>
      marks.any(high => marks.any(low => is_swapped(line, high, low, focus.percents())))
    :estimate(mark) => {
      expected = focus.percents().expected_hundredths(line, mark)
      (expected - 100 * line.pressure(mark)).abs() > 100 * tolerance
    }
    :range(rating) => decides_range(line, rating, focus)
  }
}

// Counting still less of an effect can make another kilometer seem the worst, and bring a figure
// back toward the right one. So this tries every percent.
fn decides_range(line: Line, rating: Rating, focus: Focus) -> Bool {
  claim never panics
  claim result == every percent in -100..=focus.percent {
    is_far_from(
      Percents.counting(focus.effect, percent).expected_range(all_changes(line), rating),
      safe_range(line, rating),
    )
  }

  (safe, changes) = (safe_range(line, rating), all_changes(line))
  for percent in -100..=focus.percent {
    expected = Percents.counting(focus.effect, percent).expected_range(changes, rating)

    // Nothing here is large enough to overflow, even in hundredths.
    prove safe.least.abs() <= 100_000 and safe.greatest.abs() <= 100_000
    prove expected.least_hundredths.abs() <= 20_000_000
    prove expected.greatest_hundredths.abs() <= 20_000_000
    if not is_far_from(expected, safe) { return false }
  }

  true
}

// Whether the figure that's expected at this end is more than the tolerance from any right one.
pub fn is_far_at(expected: ExpectedRange, safe: Range, end: End) -> Bool {
  not (-100 * tolerance <= expected.inset_hundredths(safe, end) <= 100 * (margin + tolerance))
}

pub fn is_far_from(expected: ExpectedRange, safe: Range) -> Bool {
  is_far_at(expected, safe, :least) or is_far_at(expected, safe, :greatest)
}

// Whether the effect still decides an estimate once what the learner expects has been rounded to
// the slider's step, or cut off at the end of the gauge. The dealer asks this of each new question.
// It isn't a claim of the type, because a logbook that holds an older one would become unreadable.
pub fn Question.survives_rounding(self) -> Bool {
  :estimate(mark) = @ask else return true
  expected = @focus.percents().expected_hundredths(@line, mark)
  miss = expected.clamp(0, 100 * most_pressure) - 100 * @line.pressure(mark)
  miss.abs() >= 100 * (tolerance + slider_step)
}

// The marked points, from the inlet onward.
pub fn Question.marks(self) -> List<Km> {
  claim if @ask is :rank(marks) { result == marks and 2 <= result.size <= 4 }
  claim if @ask is :estimate(mark) { result == [mark] }
  claim if @ask is :range(_) { result.is_empty() }

  match @ask {
    :rank(marks) => marks
    :estimate(mark) => [mark]
    :range(_) => []
  }
}

// The marked points, from the highest pressure to the lowest.
pub fn Question.true_order(self) -> List<Km> {
  claim is_permutation(result, @marks())
  claim every i in 1..result.size { @line.pressure(result[i - 1]) >= @line.pressure(result[i]) }

  @marks().sorted_by(km => -@line.pressure(km))
}

// Whether the reply is of the kind that was asked for, and names each marked point once.
pub fn Question.accepts(self, reply: Reply) -> Bool {
  match (@ask, reply) {
    (:rank(marks), :order(order)) => order.size == marks.size and marks.all(km => order.has(km))
    (:estimate(_), :reading(_)) => true
    (:range(_), :range(_, _)) => true
    else => false
  }
}

pub fn Question.response(self, reply: Reply) -> Response {
  match (@ask, reply) {
    (:rank(_), :order(order)) => :ranking(order)
    (:estimate(mark), :reading(kpa)) => :estimate(mark, kpa)
    (:range(rating), :range(least, greatest)) => :range(rating, Range { least, greatest })
    else => panic("a question only accepts its own kind of reply")
  }
}

pub fn Question.is_right(self, reply: Reply) -> Bool {
  claim if result { @accepts(reply) }
  claim if @ask is :estimate(mark) and reply is :reading(kpa) {
    result == (@line.pressure(mark) - 100 <= kpa <= @line.pressure(mark) + 100)
  }

  claim if reply is :order(order) {
    result
      == (@accepts(reply) and every later in 0..order.size {
        every earlier in 0..later {
          @line.pressure(order[earlier]) > @line.pressure(order[later])
        }
      })
  }

  claim if @ask is :range(rating) and reply is :range(least, greatest) {
    safe = safe_range(@line, rating)
    result
      == (safe.least <= least <= safe.least + 200
        and safe.greatest - 200 <= greatest <= safe.greatest)
  }

  @is_right_on(@line, reply)
}

// Whether the reply is wrong on a stopped line, but would be right if that line were flowing.
pub fn Question.is_right_only_with_flow(self, reply: Reply) -> Bool {
  spec flowing = @line.with_flow(true)
  spec is_missed = not @line.is_flowing and @accepts(reply) and not @is_right(reply)
  claim if result { is_missed }
  claim if is_missed and @ask is :estimate(mark) and reply is :reading(kpa) {
    result == (flowing.pressure(mark) - 100 <= kpa <= flowing.pressure(mark) + 100)
  }

  claim if is_missed and reply is :order(order) {
    result == every later in 0..order.size {
      every earlier in 0..later {
        flowing.pressure(order[earlier]) > flowing.pressure(order[later])
      }
    }
  }

  not @is_right(reply) and @is_right_on(@line.with_flow(true), reply)
}

// Whether a range is wrong, but would be right on a line that only ever flowed.
pub fn Question.is_right_only_without_stopping(self, reply: Reply) -> Bool {
  claim result
    == if @ask is :range(rating) and reply is :range(least, greatest) {
      flowing = flowing_range(@line, rating)
      not @is_right(reply)
        and flowing.least <= least <= flowing.least + 200
        and flowing.greatest - 200 <= greatest <= flowing.greatest
    } else {
      false
    }

  (:range(rating), :range(least, greatest)) = (@ask, reply) else return false
  not @is_right(reply) and flowing_range(@line, rating).is_met_by(Range { least, greatest })
}

// This takes a line and not a second question, since one that's fair while it's stopped needn't be
// with the flow on.
fn Question.is_right_on(self, line: Line, reply: Reply) -> Bool {
  if not @accepts(reply) { return false }
  match @response(reply) {
    :ranking(order) => {
      for later in 1..order.size {
        if order[..later].any(km => line.pressure(km) <= line.pressure(order[later])) {
          return false
        }
      }

      true
    }
    :estimate(mark, kpa) => (kpa - line.pressure(mark)).abs() <= tolerance
    :range(rating, given) => safe_range(line, rating).is_met_by(given)
  }
}
