// Files that were saved before tightenings lowered limits. They're in users' hands, so they have to
// go on loading as they did.

import ratchet { Budgets }
import ./helpers { anns_exception, reloaded }

const start = [
  `{"evaluated":{"build":"b1","size":1000,"advice":{"headroom":20},`,
  `"verdict":"started","new_budget":1020}},`,
  `{"exception_recorded":{"person":"Ann","reason":"Maps","limit":1100}}`,
].join("")

const cleanup = [
  `{"evaluated":{"build":"b2","size":400,"advice":{"headroom":8},`,
  `"verdict":"tightened","old_budget":1020,"new_budget":408}}`,
].join("")

const regrowth = [
  `{"evaluated":{"build":"b3","size":1090,"advice":{"headroom":22},`,
  `"verdict":"raised","old_budget":408,"new_budget":1100}}`,
].join("")

fn old_file(entries: [Str]) -> Text { `{"histories":{"web":[` + entries.join(",") + "]}}" }

test "an old file in which a build spent savings loads, and goes on saving and loading" {
  var budgets = Budgets.from_json(old_file([start, cleanup, regrowth]))
  expect budgets.budget("web") == 1100 and budgets.open_exception("web") is none
  expect budgets.history("web").size == 4
  expect budgets.history("web")[1] == :exception_recorded(anns_exception(1100))

  earlier = copy budgets.history("web")
  later = budgets.evaluate("web", "b4", 500)
  expect later.verdict == :tightened and later.new_budget == 510
  budgets = reloaded(budgets)
  expect budgets.history("web") == earlier + [:evaluated(later)] and budgets.budget("web") == 510
}

test "an exception that's open in an old file has its recorded limit, however often it's saved" {
  var budgets = Budgets.from_json(old_file([start, cleanup]))
  for _ in 0..each(0..3) { budgets = reloaded(budgets) }
  expect budgets.budget("web") == 408 and budgets.open_exception("web") == anns_exception(1100)
  expect budgets.evaluate("web", "b3", 1090).new_budget == 1100
  expect reloaded(budgets).budget("web") == 1100
}

test "only later savings lower the limit of an exception that's open in an old file" {
  var budgets = Budgets.from_json(old_file([start, cleanup]))
  expect budgets.evaluate("web", "b3", 300).new_budget == 306
  expect budgets.open_exception("web") == anns_exception(998)
  budgets = reloaded(budgets)
  expect budgets.evaluate("web", "b4", 999).verdict == :exceeded
  last = budgets.evaluate("web", "b5", 998)
  expect last.verdict == :raised and last.new_budget == 998
}

fn with_entries(budgets: Budgets, entries: [Str]) -> Text {
  saved = budgets.to_json()
  (before, after) = saved.cut_last(']')
  "{before},{entries.join(",")}]{after else panic("it has no history")}"
}

test "a rise past a lowered limit is refused, though an old file could have had it" {
  var budgets = Budgets.new()
  _ = budgets.evaluate("web", "b1", 1000)
  budgets.record_exception("web", anns_exception(1100))
  if each(false, true) { budgets = Budgets.from_json(old_file([start])) }

  expect Budgets.from_json(with_entries(budgets, [cleanup, regrowth])) fails :breaks_rules("web", 3)
  _ = budgets.evaluate("web", "b2", 400)
  expect Budgets.from_json(with_entries(budgets, [regrowth])) fails :breaks_rules("web", 3)
}
