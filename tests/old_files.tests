// Files that were saved before tightenings lowered limits. They're in users' hands, so they have to
// go on loading as they did.

import ratchet { Budgets, Exception }

const start = [
  `{"evaluated":{"build":"b1","size":1000,"advice":{"headroom":20},`,
  `"verdict":"started","new_budget":1020}},`,
  `{"exception_recorded":{"person":"Ann","reason":"maps","limit":1100}}`,
].join("")

const cleanup = [
  `{"evaluated":{"build":"b2","size":400,"advice":{"headroom":8},`,
  `"verdict":"tightened","old_budget":1020,"new_budget":408}}`,
].join("")

const regrowth = [
  `{"evaluated":{"build":"b3","size":1090,"advice":{"headroom":22},`,
  `"verdict":"raised","old_budget":408,"new_budget":1100}}`,
].join("")

fn old_file(entries: [Str]) -> Text { `{"histories":{"web":[` + entries.join(",") + "]}}" }

fn anns(limit: Size) -> Exception { Exception { person: "Ann", reason: "maps", limit } }

fn reloaded(budgets: Budgets) -> Budgets { Budgets.from_json(budgets.to_json()) }

test "an old file in which a build spent savings loads, and goes on saving and loading" {
  var budgets = Budgets.from_json(old_file([start, cleanup, regrowth]))
  expect budgets.budget("web") == 1100 and budgets.open_exception("web") is none
  expect budgets.history("web").size == 4
  expect budgets.history("web")[1] == :exception_recorded(anns(1100))

  earlier = copy budgets.history("web")
  later = budgets.evaluate("web", "b4", 500)
  expect later.verdict == :tightened and later.new_budget == 510
  budgets = reloaded(budgets)
  expect budgets.history("web") == earlier + [:evaluated(later)] and budgets.budget("web") == 510
}

test "an exception that's open in an old file has its recorded limit, however often it's saved" {
  var budgets = Budgets.from_json(old_file([start, cleanup]))
  for _ in 0..each(0..3) { budgets = reloaded(budgets) }
  expect budgets.budget("web") == 408 and budgets.open_exception("web") == anns(1100)
  expect budgets.evaluate("web", "b3", 1090).new_budget == 1100
  expect reloaded(budgets).budget("web") == 1100
}
