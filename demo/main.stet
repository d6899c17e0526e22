// Follows one bundle through a cleanup, a broken build and a feature that needs an exception.

import ratchet { Advice, Budgets, Exception, Review }

// Doubts a drop of more than half until it has lasted for three builds, and otherwise leaves 1%.
fn cautious_policy(review: Review) -> Advice {
  recent = review.recent_sizes(2)
  if recent.any(earlier => review.size < earlier / 2) {
    return :suspicious("it's less than half of a recent size")
  }

  // A rename gives a name a budget, but no sizes.
  if recent.size < 2 and review.budget is some(budget) and review.size * 2 < budget {
    return :suspicious("it's less than half of the budget")
  }

  review.percent_headroom(1)
}

fn check_build(edit budgets: Budgets, build: Str, size: Size) {
  evaluation = budgets.evaluate("web.js", build, size, cautious_policy)
  budget = evaluation.new_budget.with_commas()
  Console.print("{build}: {size.with_commas()} bytes, {evaluation.verdict.name}, budget {budget}")
  if evaluation.advice is :suspicious(why) { Console.print("  Look into this build: {why}.") }
}

fn main() {
  var budgets = Budgets.new()
  check_build(edit budgets, "first", 500_000)
  check_build(edit budgets, "cleanup", 400_000)
  check_build(edit budgets, "broken", 120)
  check_build(edit budgets, "mended", 401_000)
  check_build(edit budgets, "maps", 450_000)

  // Real tooling keeps this text between builds, in a file or a database.
  saved = budgets.to_json()
  budgets = Budgets.from_json(saved)

  budgets.record_exception("web.js", Exception { person: "Ann", reason: "Maps", limit: 480_000 })
  Console.print("Ann allows up to 480,000 bytes.")
  check_build(edit budgets, "maps", 450_000)
  check_build(edit budgets, "fonts", 470_000)
}
