// Retiring a component, and how it comes back. whole_builds.tests has what it does to a whole
// build.

import ratchet { Retirement }
import ./helpers { anns_exception, anns_retirement, bos_withdrawal, start }

test "a retired component keeps its budget, its history and its place, but not its exception" {
  var budgets = start()
  budgets.record_exception("a", anns_exception(3000))
  earlier = copy budgets.history("a")
  budgets.retire("a", anns_retirement)
  expect budgets.is_retired("a") and not budgets.is_retired("b")
  expect budgets.budget("a") == 1020 and budgets.open_exception("a") is none
  expect budgets.history("a") == earlier + [:retired(anns_retirement)]
  expect budgets.names() == ["a", "b"]
}

test "retiring needs a known component that isn't retired yet, a person and a reason" {
  var budgets = start()
  blank = each("", " \t\n", "\u{a0}")
  expect budgets.retire("x", anns_retirement) fails :unknown_component
  expect budgets.retire("b", Retirement { ..anns_retirement, person: blank }) fails :blank_person
  expect budgets.retire("b", Retirement { ..anns_retirement, reason: blank }) fails :blank_reason
  expect budgets == start() and not budgets.is_retired("x")

  budgets.retire("b", anns_retirement)
  budgets.record_exception("b", anns_exception(3000))
  before = copy budgets
  expect budgets.retire("b", anns_retirement) fails :already_retired
  expect budgets == before
}

test "a retired component is judged against the budget that it kept, and comes back by passing" {
  var budgets = start()
  budgets.retire("b", anns_retirement)
  expect budgets.evaluate("b", "b2", 2500).verdict == :exceeded
  budgets.record_exception("b", anns_exception(3000))
  expect budgets.is_retired("b")

  last = budgets.evaluate("b", "b3", 2500)
  expect last.verdict == :raised and last.new_budget == 2550
  expect not budgets.is_retired("b") and budgets.history("b").size == 5
}

test "a flagged build brings a component back, and a withdrawal doesn't" {
  var budgets = start()
  budgets.retire("b", anns_retirement)
  budgets.record_exception("b", anns_exception(3000))
  budgets.withdraw_exception("b", bos_withdrawal)
  expect budgets.is_retired("b")
  expect budgets.evaluate("b", "b2", 1, _ => :suspicious("tiny")).verdict == :flagged
  expect not budgets.is_retired("b")
}
