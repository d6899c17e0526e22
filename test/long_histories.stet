// Checks that judging a whole build doesn't get slower as histories get longer, and that such
// histories, which are mostly set-aside entries, save and load.

import ratchet { Budgets }

data Slower { short: Duration, long: Duration }
data Wrong { what: Text }

// Judges builds that fail, by an excess or by a missing component, and builds that pass.
fn judge_rounds(edit budgets: Budgets, rounds: Size) {
  passing = Map<Text, Size>.of_pairs([("a", 1000), ("b", 2000)])
  exceeding = Map<Text, Size>.of_pairs([("a", 600), ("b", 2400)])
  partial = Map<Text, Size>.of_pairs([("a", 600)])
  builds = [passing, exceeding, partial]
  for _ in 0..rounds {
    verdicts = builds.map(sizes => budgets.evaluate_build("b", sizes).passed)
    if verdicts != [true, false, false] { fail Wrong { what: "a build's verdict" } }
  }
}

// The best of several tries, so that a busy machine doesn't count.
fn best_time(edit budgets: Budgets) -> Duration {
  var best: Duration = forever
  for _ in 0..20 {
    began = Clock.monotonic()
    judge_rounds(edit budgets, 20)
    best = min(best, Clock.monotonic() - began)
  }

  best
}

fn main() {
  var budgets = Budgets.new()
  short = best_time(edit budgets)
  judge_rounds(edit budgets, 50_000)
  long = best_time(edit budgets)

  // The histories are now over 2,000 times as long as in the first try.
  if long > short * 10 { fail Slower { short, long } }
  if Budgets.from_json(budgets.to_json()) != budgets { fail Wrong { what: "the loaded budgets" } }
}
