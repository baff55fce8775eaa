// A ranking that the learner is still putting together.
import ./line { Km }
import ./question { Reply }

// The first `picked` points have been put in place, and the rest wait in the order they had.
pub type Ranking { pub readonly order: List<Km>, pub readonly picked: Int }
  claim 0 <= @picked <= @order.size

pub fn Ranking.new(marks: [Km]) -> Ranking {
  claim result.order == marks and result.picked == 0

  Ranking { order: marks, picked: 0 }
}

// The last point needn't be picked, since there's only one place left for it.
pub fn Ranking.picks_needed(self) -> Int { max(0, @order.size - 1 - @picked) }

// The learner's answer, once they've put one together.
pub fn Ranking.reply(self) -> Reply? {
  claim (result is none) == (@order.size - @picked > 1)
  claim if result is some(reply) { reply == :order(@order) }

  if @picks_needed() > 0 { none } else { :order(@order) }
}

// A point's place, counting from 0, once it has been picked.
pub fn Ranking.place_of(self, km: Km) -> Int? { @order[..@picked].find(km) }

// Gives the point the next place. If it has one already, takes back that pick and the later ones.
pub fn Ranking.pick(edit self, km: Km) {
  claim is_permutation(@order, old @order)

  // No other point gets a place by it.
  spec placed = (old @order)[..old @picked]
  claim match (old @order).find(km) {
    some(at) if at < placed.size => @order[..@picked] == placed[..at]
    some(_) => @order[..@picked] == placed + [km]
    none => identical(self, old self)
  }

  at = @order.find(km) else return
  if at < @picked {
    @picked = at
  } else {
    @order.insert(@picked, @order.remove(at))
    @picked += 1
  }
}

// A drag settles the whole order at once.
pub fn Ranking.drag(edit self, km: Km, to: Int) {
  claim is_permutation(@order, old @order)

  at = @order.find(km) else return
  if not (0 <= to < @order.size) { return }
  @order.insert(to, @order.remove(at))
  @picked = @order.size
}

test "points take their places in the order they're picked, and a second pick takes one back" {
  var ranking = Ranking([3, 6, 9, 11])
  for km in [9, 3, 11] { ranking.pick(km) }
  expect ranking.order == [9, 3, 11, 6] and ranking.place_of(11) == 2
  ranking.pick(3)
  expect ranking.place_of(9) == 0 and ranking.place_of(3) is none and ranking.place_of(11) is none
  ranking.pick(6)
  expect ranking.order == [9, 6, 3, 11]
}
