// A contest is a roll that has to beat a mark. Against a target, the mark is that target. Against
// another roll, the odds are those of the difference between the two, and the mark is 0.
import big { Nat }
import ./chance { Chance }
import ./distribution { Distribution, Split }

pub type Ties = win | lose | coin | reroll | draw

pub data Outcome { win: Chance, draw: Chance, loss: Chance }

// The chance to win is `wins` out of `trials`. A coin splits each outcome in two. Rerolling leaves
// the ties out, unless every roll ties, which would go on forever and so counts as a draw.
pub spec fn wins(odds: Distribution, mark: Int, ties: Ties) -> Int {
  match ties {
    :win => odds.above(mark) + odds.level(mark)
    :coin => 2 * odds.above(mark) + odds.level(mark)
    :lose | :reroll | :draw => odds.above(mark)
  }
}

pub spec fn trials(odds: Distribution, mark: Int, ties: Ties) -> Int {
  decided = odds.above(mark) + odds.below(mark)
  match ties {
    :coin => 2 * odds.outcomes.value()
    :reroll if decided > 0 => decided
    else => odds.outcomes.value()
  }
}

pub fn outcome(odds: Distribution, mark: Int, ties: Ties) -> Outcome {
  claim result.win.ways.value() == wins(odds, mark, ties)
  claim result.win.out_of.value() == trials(odds, mark, ties)

  // There's a draw only if the rule says that ties stand, or if rerolling could never break one.
  spec ties_stand = ties is :draw or (ties is :reroll and odds.level(mark) == odds.outcomes.value())
  claim result.draw.ways.value() == if ties_stand { odds.level(mark) } else { 0 }

  // The three chances add up to one.
  claim result.draw.out_of == result.win.out_of and result.loss.out_of == result.win.out_of
  claim result.win.ways.value() + result.draw.ways.value() + result.loss.ways.value()
    == result.win.out_of.value()

  // No rule for ties leaves either side with less than its chance of winning outright.
  claim result.win.ways.value() * odds.outcomes.value()
    >= odds.above(mark) * result.win.out_of.value()
  claim result.loss.ways.value() * odds.outcomes.value()
    >= odds.below(mark) * result.loss.out_of.value()

  Split { below, level, above } = odds.split_at(mark)
  nothing = Nat.zero()
  match ties {
    :win => shares(above.add(level), nothing, below)
    :lose => shares(above, nothing, below.add(level))
    :coin => shares(above.add(above).add(level), nothing, below.add(below).add(level))
    :reroll if not (above.is_zero() and below.is_zero()) => shares(above, nothing, below)
    :reroll | :draw => shares(above, level, below)
  }
}

fn shares(win: Nat, draw: Nat, loss: Nat) -> Outcome {
  proved require win.value() + draw.value() + loss.value() > 0

  all = win.add(draw).add(loss)
  Outcome { win: Chance(win, all), draw: Chance(draw, all), loss: Chance(loss, all) }
}
