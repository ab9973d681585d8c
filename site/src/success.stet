// What it takes to succeed against a target.
import ./odds/contest { Outcome, Ties }
import ./odds/distribution { Distribution }

// A target has just two of a contest's rules for ties. Links have their names.
pub table TargetTies | verb: Str  | in_contest: Ties {
  win                | "succeeds" | :win
  lose               | "fails"    | :lose
}

pub fn TargetTies.lowest_success(self, target: Int) -> Int {
  if self is :win { target } else { target + 1 }
}

pub fn TargetTies.outcome(self, odds: Distribution, target: Int) -> Outcome {
  // The results that the chart shades are the ones that this chance counts.
  spec lowest = @lowest_success(target)
  claim result.win.ways.value() == odds.level(lowest) + odds.above(lowest)
  claim result.win.out_of.value() == odds.outcomes.value()

  contest.outcome(odds, target, @in_contest)
}
