// Recording an exception that a component's history already has, as a job that's rerun does.

import ratchet { Budgets, Exception, Refusal, Renaming, Retirement, Withdrawal }

const anns = Exception { person: "Ann", reason: "Maps", limit: 1100 }

// The budgets are 1,020 for a and 2,040 for b, and Ann's exception is open for a.
fn start_with_exception() -> Budgets {
  var budgets = Budgets.new()
  expect budgets.evaluate_build("b1", Map.of_pairs([("a", 1000), ("b", 2000)])).passed
  budgets.record_exception("a", anns)
  budgets
}

fn reloaded(budgets: Budgets) -> Budgets { Budgets.from_json(budgets.to_json()) }

fn expect_refused(edit budgets: Budgets, exception: Exception, refusal: Refusal) {
  before = copy budgets
  expect budgets.record_exception("a", exception) fails refusal
  expect budgets == before and budgets.to_json() == before.to_json()
}

test "a rerun doesn't hand savings back, but a new reason does" {
  var budgets = start_with_exception()
  _ = budgets.evaluate("a", "b2", 400)
  budgets = reloaded(budgets)
  expect_refused(edit budgets, anns, :already_recorded)
  expect budgets.budget("a") == 408 and budgets.open_exception("a")?.limit == 488
  expect budgets.evaluate("a", "b3", 1090).verdict == :exceeded

  budgets.record_exception("a", Exception { ..anns, reason: "Maps, again" })
  raised = budgets.evaluate("a", "b4", 1090)
  expect raised.verdict == :raised and raised.new_budget == 1100
  expect_refused(edit budgets, anns, :limit_not_above_budget)
}

test "a rerun doesn't reopen an exception that was withdrawn or used" {
  var budgets = start_with_exception()
  budgets.withdraw_exception("a", Withdrawal { person: "Bo", reason: "Dropped" })
  expect_refused(edit budgets, anns, :already_recorded)
  expect budgets.open_exception("a") is none

  higher = Exception { ..anns, limit: 1101 }
  budgets.record_exception("a", higher)
  expect budgets.evaluate("a", "b2", 1030).new_budget == 1051
  expect budgets.open_exception("a") is none
  expect_refused(edit budgets, higher, :already_recorded)

  expect budgets.evaluate("b", "b3", 1000).new_budget == 1020
  budgets.record_exception("b", anns)
  expect budgets.open_exception("b") == anns
}

test "nor one that was replaced, or closed by a retirement or a rename" {
  var budgets = start_with_exception()
  match each(0..3) {
    0 => budgets.record_exception("a", Exception { ..anns, person: "Bo" })
    1 => budgets.retire("a", Retirement { person: "Bo", reason: "Merged" })
    else => budgets.rename("a", "z", Renaming { person: "Bo", reason: "New bundler" })
  }

  expect_refused(edit budgets, anns, :already_recorded)
}

test "it's the limit that the person gave that's compared, and not the lowered one" {
  var budgets = start_with_exception()
  _ = budgets.evaluate("a", "b2", 400)
  budgets.record_exception("a", Exception { ..anns, limit: 488 })
  expect budgets.history("a").size == 4
}

test "the refusal says that the exception is already recorded" {
  expect "{Refusal.already_recorded}" == "the exception is already recorded"
}

// This was saved when an exception could be recorded twice.
const file_with_repeat = [
  `{"old_entries":{},"histories":{`,
  `"a":[{"evaluated":{"build":"b1","size":1000,"advice":{"headroom":20},`,
  `"verdict":"started","new_budget":1020}},`,
  `{"exception_recorded":{"person":"Ann","reason":"Maps","limit":1100}},`,
  `{"evaluated":{"build":"b2","size":400,"advice":{"headroom":8},`,
  `"verdict":"tightened","old_budget":1020,"new_budget":408}},`,
  `{"exception_recorded":{"person":"Ann","reason":"Maps","limit":1100}}],`,
  `"b":[{"evaluated":{"build":"b1","size":2000,"advice":{"headroom":40},`,
  `"verdict":"started","new_budget":2040}}]}}`,
].join("")

test "a file that has a repeat loads as it did, but can't be given another" {
  source = each(file_with_repeat, file_with_repeat.replace(`"old_entries":{},`, ""))
  var budgets = Budgets.from_json(source)
  expect budgets.budget("a") == 408 and budgets.open_exception("a") == anns
  expect budgets.history("a").size == 4
  expect_refused(edit budgets, anns, :already_recorded)

  budgets = reloaded(budgets)
  raised = budgets.evaluate("a", "b3", 1090)
  expect raised.verdict == :raised and raised.new_budget == 1100
}
