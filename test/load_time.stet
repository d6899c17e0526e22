// Checks that loading takes time in line with a file's size, even if the file would be slow to load
// by searching a history for each rename or exception, or by copying a name for each retirement.

import ratchet { Budgets, Exception, Renaming, Retirement }

data Slower { small: Duration, large: Duration }
data Lost {}

// No two renames, exceptions or retirements have the same reason.
fn budgets_after(rounds: Size) -> Budgets {
  long_name = "n".repeat(rounds * 10)
  var budgets = Budgets.new()
  for name in ["a", long_name[..]] { _ = budgets.evaluate(name, "b", 1000) }
  for round in 0..rounds {
    budgets.rename("a", "b", Renaming { person: "Ann", reason: "there {round}" })
    budgets.rename("b", "a", Renaming { person: "Ann", reason: "back {round}" })
    budgets.record_exception("a", Exception { person: "Bo", reason: "maps {round}", limit: 2000 })
    budgets.retire(long_name, Retirement { person: "Cy", reason: "merged {round}" })
    _ = budgets.evaluate(long_name, "b", 1000)
  }

  budgets
}

// The best of several tries, so that a busy machine doesn't count.
fn best_time(budgets: Budgets, loads: Size) -> Duration {
  saved = budgets.to_json()
  if Budgets.from_json(saved) != budgets { fail Lost {} }

  var best: Duration = forever
  for _ in 0..10 {
    began = Clock.monotonic()
    for _ in 0..loads { _ = Budgets.from_json(saved) }
    best = min(best, Clock.monotonic() - began)
  }

  best
}

fn main() {
  small = best_time(budgets_after(250), loads: 40)
  large = best_time(budgets_after(10_000), loads: 1)

  // Both load as many entries, but quadratic work would take 40 times as long in the large file.
  if large > small * 6 { fail Slower { small, large } }
}
