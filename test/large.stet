// Saves and loads budgets far larger than a test can afford: 2,000 components, and a history of
// 200,000 entries that ends with savings and an open exception, whose limit more savings have
// lowered. It also renames every small component, and one name back and forth 20,000 times.

import ratchet { Budgets, Exception, Renaming }

data Lost { what: Text }

fn main() {
  var budgets = Budgets.new()
  for index in 0..2000 { _ = budgets.evaluate("part {index}", "b0", index) }
  for build in 0..200_000 { _ = budgets.evaluate("web", "b{build}", 1000) }
  _ = budgets.evaluate("web", "cleanup", 500)
  budgets.record_exception("web", Exception { person: "Ann", reason: "maps", limit: 600 })
  _ = budgets.evaluate("web", "more cleanup", 400)

  renaming = Renaming { person: "Bo", reason: "bundler" }
  for index in 0..2000 { budgets.rename("part {index}", "chunk {index}", renaming) }
  for _ in 0..20_000 {
    budgets.rename("chunk 1000", "part 1000", renaming)
    budgets.rename("part 1000", "chunk 1000", renaming)
  }

  var loaded = Budgets.from_json(budgets.to_json())
  if loaded.names() != budgets.names() { fail Lost { what: "a component" } }
  for name in budgets.names() {
    if loaded.history(name) != budgets.history(name) { fail Lost { what: "{name}'s history" } }
  }

  if loaded.budget("chunk 1000") != 1020 { fail Lost { what: "a renamed component's budget" } }
  if loaded.evaluate("web", "regrown", 1000).passed() { fail Lost { what: "the savings" } }
  if loaded.evaluate("web", "maps", 499).passed() { fail Lost { what: "the lowered limit" } }
  if loaded.evaluate("web", "maps", 498).new_budget != 498 { fail Lost { what: "the exception" } }
}
