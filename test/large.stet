// Saves and loads budgets far larger than a test can afford: 2,000 components, and a history of
// 200,000 entries that ends with savings and an open exception, whose limit more savings have
// lowered.

import ratchet { Budgets, Exception }

data Lost { what: Text }

fn main() {
  var budgets = Budgets.new()
  for index in 0..2000 { _ = budgets.evaluate("part {index}", "b0", index) }
  for build in 0..200_000 { _ = budgets.evaluate("web", "b{build}", 1000) }
  _ = budgets.evaluate("web", "cleanup", 500)
  budgets.record_exception("web", Exception { person: "Ann", reason: "maps", limit: 600 })
  _ = budgets.evaluate("web", "more cleanup", 400)

  var loaded = Budgets.from_json(budgets.to_json())
  if loaded.names() != budgets.names() { fail Lost { what: "a component" } }
  for name in budgets.names() {
    if loaded.history(name) != budgets.history(name) { fail Lost { what: "{name}'s history" } }
  }

  if loaded.evaluate("web", "regrown", 1000).passed() { fail Lost { what: "the savings" } }
  if loaded.evaluate("web", "maps", 499).passed() { fail Lost { what: "the lowered limit" } }
  if loaded.evaluate("web", "maps", 498).new_budget != 498 { fail Lost { what: "the exception" } }
}
