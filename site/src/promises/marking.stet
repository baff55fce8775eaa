// Which replies are taken, and which are marked right.
part of promises

pub proof fn a_reply_of_the_wrong_kind_is_refused(question: Question, order: List<Km>, kpa: Kpa) {
  claim question.accepts(:reading(kpa)) == (question.ask is :estimate(_))
  claim if question.ask is :estimate(_) { not question.accepts(:order(order)) }
  claim if question.ask is :range(_) { not question.accepts(:order(order)) }
  claim every greatest: Kpa {
    question.accepts(:range(kpa, greatest)) == (question.ask is :range(_))
  }
}

// The claims about marking rest on `accepts`, so this checks it against what a ranking has to be.
pub proof fn a_ranking_names_each_point_once(question: Question, order: List<Km>) {
  spec marks = question.marks()

  require question.ask is :rank(_)

  claim if is_permutation(order, marks) { question.accepts(:order(order)) }
  claim if question.accepts(:order(order)) {
    order.size == marks.size and every km in marks { order.has(km) }
  }
}

// Nobody is asked a ranking that can't be got right, or is shown an answer that would be marked
// wrong.
pub proof fn the_shown_order_is_right(question: Question) {
  require question.ask is :rank(_)
  claim question.is_right(:order(question.true_order()))

  // Sorting keeps the points distinct, and distinct points differ in pressure, so there are no
  // ties.
  spec order = question.true_order()
  spec marks = question.marks()
  prove every later in 0..marks.size {
    every earlier in 0..later { marks[earlier] < marks[later] }
  }

  prove every km in marks { order.has(km) }
  prove every km in order { marks.has(km) }
  prove question.accepts(:order(order))
  prove every later in 0..order.size {
    every earlier in 0..later { order[earlier] != order[later] }
  }

  prove every later in 0..order.size {
    every earlier in 0..later {
      question.line.pressure(order[earlier]) >= question.line.pressure(order[later])
    }
  }

  prove every later in 0..order.size {
    every earlier in 0..later {
      question.line.pressure(order[earlier]) > question.line.pressure(order[later])
    }
  } by {
    ranked_points_can_be_told_apart(question, order[earlier], order[later])
  }
}

pub proof fn the_true_range_is_right(question: Question, rating: Rating) {
  spec safe = safe_range(question.line, rating)

  require question.ask == :range(rating)

  claim 300 <= safe.least and safe.least + 400 <= safe.greatest and safe.greatest <= 4000
  claim question.is_right(:range(safe.least, safe.greatest))
  claim question.line.is_flowing
}

// Nobody is told that they're right about a pressure that would empty the pipe or burst it.
pub proof fn a_right_range_is_safe(question: Question, rating: Rating, least: Kpa, greatest: Kpa) {
  require question.ask == :range(rating) and question.is_right(:range(least, greatest))
  claim least <= greatest
  claim every inlet in least..=greatest { is_safe(question.line, rating, inlet) }
}

// Nobody is told that they forgot the stopped line unless their greatest really would burst it.
pub proof fn stopping_is_only_blamed_for_an_unsafe_greatest(
  question: Question,
  rating: Rating,
  least: Kpa,
  greatest: Kpa,
) {
  require question.ask == :range(rating)
    and question.is_right_only_without_stopping(:range(least, greatest))
  claim question.line.with_inlet(greatest)
      .with_flow(false)
      .pressure(setting_km(question.line, :greatest))
    > rating
}
