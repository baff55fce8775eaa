// The sentences under the verdict, which say what decided the answer.
import ./drill { Attempt }
import ./question { Question }
import ./range { End }
import ./reasons { Reason, Stretch, find_reason }
import ./units { Unit }
import ./words

// The lesson is about the line as it was asked. While the learner has its flow the other way, this
// says what that changes instead.
pub fn lesson(attempt: Attempt, unit: Unit = :kpa, is_as_asked: Bool = true) -> Text {
  question = attempt.question
  if not is_as_asked { return after_switching(question.line.is_flowing) }

  how = describe(find_reason(attempt, unit), question, unit)
  decider = "{question.focus.effect.label} decides this one. {how}"
  if flow_mistake(attempt) is some(opening) { "{opening} {decider}" } else { decider }
}

table after_switching(was_flowing: Bool) -> Str {
  true  => "That was with the flow on. Now it's stopped, so friction takes nothing and the line lies level."
  false => "That was with the flow stopped. Now it's on, so friction tips the line downstream."
}

// No weight stands for counting friction on a stopped line, or for forgetting that a line stops, so
// only this can tell the learner.
fn flow_mistake(attempt: Attempt) -> Str? {
  if attempt.question.is_right_only_without_stopping(attempt.reply) {
    "That would be right if the flow never stopped. Stopped, friction takes nothing, so the pressure is higher."
  } else if attempt.question.is_right_only_with_flow(attempt.reply) {
    "That would be right with the flow on. It's stopped, so friction takes nothing."
  } else {
    none
  }
}

fn describe(reason: Reason, question: Question, unit: Unit) -> Text {
  match reason {
    :turns_a_pair(stretch) => {
      from = words.point_name(question, stretch.from)
      "From {from} to {words.point_name(question, stretch.to)} it {contrast(stretch, unit)}."
    }
    :moves_the_gauge(own) => "From the inlet to A it {change(own, unit)}."
    :moves_an_end(stretch, end, narrows, inlet) => {
      span = "From the inlet to km {stretch.to}, {words.flow_at(end)}"
      "{span}, it {contrast(stretch, unit)}. {outcome(end, narrows, words.labeled(inlet, unit))}"
    }
  }
}

fn contrast(stretch: Stretch, unit: Unit) -> Text {
  "{change(stretch.own, unit)}, while everything else {change(stretch.rest, unit)}"
}

fn change(figure: Int, unit: Unit) -> Text {
  "{if figure < 0 { "takes away" } else { "adds" }} {words.labeled(figure.abs(), unit)}"
}

fn outcome(end: End, narrows: Bool, inlet: Str) -> Text {
  match (end, narrows) {
    (:least, true) => "So the inlet needs at least {inlet} to leave the minimum there."
    (:greatest, true) => "So the inlet can have at most {inlet} before the rating is passed there."
    (:least, false) => "That keeps the minimum there with as little as {inlet} at the inlet."
    (:greatest, false) => "That keeps within the rating there with as much as {inlet} at the inlet."
  }
}
