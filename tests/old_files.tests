// Files that earlier versions saved. They're in users' hands, so they have to go on loading as they
// did. An old file is one that was saved before tightenings lowered limits.

import ratchet { Budgets }
import ./file_text {
  as_old_file, exception_entry, retired_entry, started_entry, tightened_entry, web_file,
  with_entries_added,
}
import ./helpers { anns_exception, anns_retirement, expect_exception_refused, reloaded }

// A build that spends the savings of `tightened_entry`, up to the limit that Ann gave.
const regrown_entry = `{"evaluated":{"build":"b3","size":1090,"advice":{"headroom":22},`
  + `"verdict":"raised","old_budget":408,"new_budget":1100}}`

// An old file in which web has a budget of 1,020, Ann's exception up to 1,100, and then these.
fn old_file_after_exception(entries: [Str]) -> Text {
  as_old_file(web_file([started_entry[..], exception_entry] + entries))
}

test "an old file in which a build spent savings loads, and goes on saving and loading" {
  var budgets = Budgets.from_json(old_file_after_exception([tightened_entry, regrown_entry]))
  expect budgets.budget("web") == 1100 and budgets.open_exception("web") is none
  expect budgets.history("web").size == 4
  expect budgets.history("web")[1] == :exception_recorded(anns_exception(1100))

  earlier = copy budgets.history("web")
  later = budgets.evaluate("web", "b4", 500)
  expect later.verdict == :tightened and later.new_budget == 510
  budgets = reloaded(budgets)
  expect budgets.history("web") == earlier + [:evaluated(later)] and budgets.budget("web") == 510
}

test "an exception that's open in an old file has its recorded limit, however often it's saved" {
  var budgets = Budgets.from_json(old_file_after_exception([tightened_entry]))
  for _ in 0..each(0..3) { budgets = reloaded(budgets) }
  expect budgets.budget("web") == 408 and budgets.open_exception("web") == anns_exception(1100)
  expect budgets.evaluate("web", "b3", 1090).new_budget == 1100
  expect reloaded(budgets).budget("web") == 1100
}

test "only later savings lower the limit of an exception that's open in an old file" {
  var budgets = Budgets.from_json(old_file_after_exception([tightened_entry]))
  expect budgets.evaluate("web", "b3", 300).new_budget == 306
  expect budgets.open_exception("web") == anns_exception(998)
  budgets = reloaded(budgets)
  expect budgets.evaluate("web", "b4", 999).verdict == :exceeded
  last = budgets.evaluate("web", "b5", 998)
  expect last.verdict == :raised and last.new_budget == 998
}

test "a rise past a lowered limit is refused, though an old file could have had it" {
  var budgets = Budgets.new()
  _ = budgets.evaluate("web", "b1", 1000)
  budgets.record_exception("web", anns_exception(1100))
  if each(false, true) { budgets = Budgets.from_json(old_file_after_exception([])) }

  both_added = with_entries_added(budgets.to_json(), [tightened_entry, regrown_entry])
  expect Budgets.from_json(both_added) fails :breaks_rules("web", 3)
  _ = budgets.evaluate("web", "b2", 400)
  rise_added = with_entries_added(budgets.to_json(), [regrown_entry])
  expect Budgets.from_json(rise_added) fails :breaks_rules("web", 3)
}

test "a file from before whole builds loads as it did, and can have one and a retirement" {
  var budgets = Budgets.from_json(web_file([started_entry, exception_entry, tightened_entry]))
  expect budgets.budget("web") == 408 and budgets.open_exception("web")?.limit == 488
  expect not budgets.is_retired("web")
  expect budgets.evaluate_build("b3", Map.of_pairs([("web", 488)])).text()
    == "b3: passed\nweb: raised, size 488, budget 408 -> 488"

  budgets.retire("web", anns_retirement)
  expect reloaded(budgets) == budgets
  retired_twice = with_entries_added(budgets.to_json(), [retired_entry])
  expect Budgets.from_json(retired_twice) fails :breaks_rules("web", 5)
}

// This was saved when an exception could be recorded twice.
const file_with_repeat = [
  `{"old_entries":{},"histories":{`,
  `"a":[{"evaluated":{"build":"b1","size":1000,"advice":{"headroom":20},`,
  `"verdict":"started","new_budget":1020}},`,
  `{"exception_recorded":{"person":"Ann","reason":"Maps","limit":1100}},`,
  `{"evaluated":{"build":"b2","size":400,"advice":{"headroom":8},`,
  `"verdict":"tightened","old_budget":1020,"new_budget":408}},`,
  `{"exception_recorded":{"person":"Ann","reason":"Maps","limit":1100}}],`,
  `"b":[{"evaluated":{"build":"b1","size":2000,"advice":{"headroom":40},`,
  `"verdict":"started","new_budget":2040}}]}}`,
].join("")

test "a file that has a repeat loads as it did, but can't be given another" {
  source = each(file_with_repeat, as_old_file(file_with_repeat))
  var budgets = Budgets.from_json(source)
  expect budgets.budget("a") == 408 and budgets.open_exception("a") == anns_exception(1100)
  expect budgets.history("a").size == 4
  expect_exception_refused(edit budgets, "a", anns_exception(1100), :already_recorded)

  budgets = reloaded(budgets)
  raised = budgets.evaluate("a", "b3", 1090)
  expect raised.verdict == :raised and raised.new_budget == 1100
}
