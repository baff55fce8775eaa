import ./fit { fit }
import ./question { Reply }
import ./stock

fn attempt(question: Question, reply: Reply) -> Attempt {
  Attempt { number: 1, question, reply, weights: fit([]) }
}

test "a ranking's lesson gives the figures of the effect that decides it" {
  expect lesson(attempt(stock.rankings[1], :order([7, 11, 9, 2])))
    == "Friction decides this one. From A to C it takes away 860 kPa, while everything else adds 700 kPa."
  expect lesson(attempt(stock.rankings[2], :order([4, 6, 11, 9])))
    == "Pumping decides this one. From B to D it adds 1,000 kPa, while everything else takes away 820 kPa."
}

test "so does an estimate's" {
  expect stock.estimates.map(question => lesson(attempt(question, :reading(0)))) == [
    "Height decides this one. From the inlet to A it takes away 600 kPa.",
    "Friction decides this one. From the inlet to A it takes away 1,260 kPa.",
    "Pumping decides this one. From the inlet to A it adds 1,000 kPa.",
  ]
}

test "an exact estimate isn't called too high or too low" {
  expect verdict(attempt(stock.estimates[0], :reading(1540)))
    == "The gauge reads 1,540 kPa, exactly as you said."
}
