// Recording an exception that a component's history already has, as a job that's rerun does.

import ratchet { Budgets, Exception, Refusal }
import ./file_text { as_old_file }
import ./helpers { anns_exception, anns_renaming, anns_retirement, bos_withdrawal, reloaded, start }

// Ann allows a 80 bytes more than its budget of 1,020.
fn start_with_exception() -> Budgets {
  var budgets = start()
  budgets.record_exception("a", anns_exception(1100))
  budgets
}

fn expect_exception_refused(edit budgets: Budgets, exception: Exception, refusal: Refusal) {
  before = copy budgets
  expect budgets.record_exception("a", exception) fails refusal
  expect budgets == before and budgets.to_json() == before.to_json()
}

test "a rerun doesn't hand savings back, but a new reason does" {
  var budgets = start_with_exception()
  _ = budgets.evaluate("a", "b2", 400)
  budgets = reloaded(budgets)
  expect_exception_refused(edit budgets, anns_exception(1100), :already_recorded)
  expect budgets.budget("a") == 408 and budgets.open_exception("a")?.limit == 488
  expect budgets.evaluate("a", "b3", 1090).verdict == :exceeded

  budgets.record_exception("a", Exception { ..anns_exception(1100), reason: "Maps, again" })
  raised = budgets.evaluate("a", "b4", 1090)
  expect raised.verdict == :raised and raised.new_budget == 1100
  expect_exception_refused(edit budgets, anns_exception(1100), :limit_not_above_budget)
}

test "a rerun doesn't reopen an exception that was withdrawn or used" {
  var budgets = start_with_exception()
  budgets.withdraw_exception("a", bos_withdrawal)
  expect_exception_refused(edit budgets, anns_exception(1100), :already_recorded)
  expect budgets.open_exception("a") is none

  higher = anns_exception(1101)
  budgets.record_exception("a", higher)
  expect budgets.evaluate("a", "b2", 1030).new_budget == 1051
  expect budgets.open_exception("a") is none
  expect_exception_refused(edit budgets, higher, :already_recorded)

  expect budgets.evaluate("b", "b3", 1000).new_budget == 1020
  budgets.record_exception("b", anns_exception(1100))
  expect budgets.open_exception("b") == anns_exception(1100)
}

test "nor one that was replaced, or closed by a retirement or a rename" {
  var budgets = start_with_exception()
  match each(0..3) {
    0 => budgets.record_exception("a", Exception { ..anns_exception(1100), person: "Bo" })
    1 => budgets.retire("a", anns_retirement)
    else => budgets.rename("a", "z", anns_renaming)
  }

  expect_exception_refused(edit budgets, anns_exception(1100), :already_recorded)
}

test "it's the limit that the person gave that's compared, and not the lowered one" {
  var budgets = start_with_exception()
  _ = budgets.evaluate("a", "b2", 400)
  budgets.record_exception("a", anns_exception(488))
  expect budgets.history("a").size == 4
}

test "the refusal says that the exception is already recorded" {
  expect "{Refusal.already_recorded}" == "the exception is already recorded"
}

// This was saved when an exception could be recorded twice.
const file_with_repeat = [
  `{"old_entries":{},"histories":{`,
  `"a":[{"evaluated":{"build":"b1","size":1000,"advice":{"headroom":20},`,
  `"verdict":"started","new_budget":1020}},`,
  `{"exception_recorded":{"person":"Ann","reason":"Maps","limit":1100}},`,
  `{"evaluated":{"build":"b2","size":400,"advice":{"headroom":8},`,
  `"verdict":"tightened","old_budget":1020,"new_budget":408}},`,
  `{"exception_recorded":{"person":"Ann","reason":"Maps","limit":1100}}],`,
  `"b":[{"evaluated":{"build":"b1","size":2000,"advice":{"headroom":40},`,
  `"verdict":"started","new_budget":2040}}]}}`,
].join("")

test "a file that has a repeat loads as it did, but can't be given another" {
  source = each(file_with_repeat, as_old_file(file_with_repeat))
  var budgets = Budgets.from_json(source)
  expect budgets.budget("a") == 408 and budgets.open_exception("a") == anns_exception(1100)
  expect budgets.history("a").size == 4
  expect_exception_refused(edit budgets, anns_exception(1100), :already_recorded)

  budgets = reloaded(budgets)
  raised = budgets.evaluate("a", "b3", 1090)
  expect raised.verdict == :raised and raised.new_budget == 1100
}
