// Recording, using and withdrawing exceptions.

import ratchet { Budget, Budgets, Exception, Verdict, Withdrawal }
import ./helpers {
  anns_exception, anns_renaming, anns_retirement, bos_exception, bos_withdrawal,
  expect_exception_refused, judge, reloaded, start, start_with_exception,
}

test "an exception raises a budget once" {
  var budgets = start()
  budgets.record_exception("a", anns_exception(2000))
  expect budgets.budget("a") == 1020 and budgets.open_exception("a") == anns_exception(2000)
  expect budgets.evaluate("a", "b2", 1500).verdict == :raised
  expect budgets.budget("a") == 1530 and budgets.open_exception("a") is none
  expect budgets.evaluate("a", "b3", 1600).verdict == :exceeded
}

test "any excess uses up an exception, however far below its limit" {
  var budgets = start()
  budgets.record_exception("a", anns_exception(1500))
  small = judge(edit budgets, "b2", [("a", 1021), ("b", 2000)])
  expect small.passed and budgets.open_exception("a") is none
  expect small.text().lines()[1] == "a: raised, size 1021, budget 1020 -> 1042"

  large = judge(edit budgets, "b3", [("a", 1400), ("b", 2000)])
  expect not large.passed
  expect large.text().lines()[1] == "a: exceeded, size 1400, budget 1042, 358 over"
}

test "an exception is for one component" {
  var budgets = start()
  budgets.record_exception("a", anns_exception(3000))
  expect budgets.evaluate("b", "b2", 2500).verdict == :exceeded
}

test "an exception waits through builds that don't use it" {
  var budgets = start()
  budgets.record_exception("a", anns_exception(2000))

  // The tightening saves 102 bytes, so the limit is then 1898.
  verdicts = [1000, 900, 1899, 1898].map(size => budgets.evaluate("a", "b", size).verdict)
  expect verdicts == [:held, :tightened, :exceeded, :raised]
}

test "a later exception replaces an open one, even with a lower limit" {
  var budgets = start()
  budgets.record_exception("a", anns_exception(2000))
  budgets.record_exception("a", anns_exception(1200))
  verdicts = [1500, 1200, 1500].map(size => budgets.evaluate("a", "b", size).verdict)
  expect verdicts == [:exceeded, :raised, :exceeded]
}

test "a withdrawn exception can't be used, and stays in the history" {
  var budgets = start()
  budgets.record_exception("a", anns_exception(2000))
  budgets.withdraw_exception("a", bos_withdrawal)
  expect budgets.history("a")[1..]
    == [:exception_recorded(anns_exception(2000)), :exception_withdrawn(bos_withdrawal)]
  expect budgets.evaluate("a", "b2", 1500).verdict == :exceeded
}

test "an exception needs a known component, a person, a reason and room to rise" {
  var budgets = start()
  blank = each("", " \t\n", "\u{a0}")
  expect budgets.record_exception("x", anns_exception(2000)) fails :unknown_component
  expect budgets.record_exception("a", Exception {
    ..anns_exception(2000),
    person: blank,
  }) fails :blank_person

  expect budgets.record_exception("a", Exception {
    ..anns_exception(2000),
    reason: blank,
  }) fails :blank_reason

  expect budgets.record_exception("a", anns_exception(1020)) fails :limit_not_above_budget
  expect budgets == start()
}

test "a withdrawal needs an open exception, a person and a reason" {
  var budgets = start()
  budgets.record_exception("a", anns_exception(2000))
  expect budgets.withdraw_exception("x", bos_withdrawal) fails :unknown_component
  expect budgets.withdraw_exception("b", bos_withdrawal) fails :no_open_exception
  expect budgets.withdraw_exception("a", Withdrawal {
    ..bos_withdrawal,
    person: "",
  }) fails :blank_person

  expect budgets.withdraw_exception("a", Withdrawal {
    ..bos_withdrawal,
    reason: "",
  }) fails :blank_reason

  expect budgets.open_exception("a") == anns_exception(2000)
}

// Returns the verdict of a build of a, and the budget and the open exception that it leaves.
fn build_a(edit budgets: Budgets, size: Size) -> (Verdict, Budget, Exception?) {
  evaluation = budgets.evaluate("a", "b", size)
  (evaluation.verdict, evaluation.new_budget, budgets.open_exception("a"))
}

test "savings lower an open exception's limit, but not its entry's" {
  var budgets = start_with_exception()
  expect build_a(edit budgets, 400) == (:tightened, 408, anns_exception(488))
  expect budgets.history("a")[1] == :exception_recorded(anns_exception(1100))
  for size in [1090, 489] {
    expect build_a(edit budgets, size) == (:exceeded, 408, anns_exception(488))
  }

  expect build_a(edit budgets, 488) == (:raised, 488, none)
  expect budgets.history("a").size == 6
}

test "each saving lowers the limit again, and it survives saving and loading" {
  var budgets = start_with_exception()
  expect build_a(edit budgets, 990) == (:tightened, 1010, anns_exception(1090))
  budgets = reloaded(budgets)
  expect build_a(edit budgets, 900) == (:tightened, 918, anns_exception(998))
  budgets = reloaded(budgets)
  expect budgets.open_exception("a") == anns_exception(998)
  expect build_a(edit budgets, 950) == (:raised, 969, none)
}

test "less headroom tightens a budget and lowers a limit, though the size hasn't dropped" {
  var budgets = start_with_exception()
  report = budgets.evaluate_build("b2", Map.of_pairs([("a", 1000), ("b", 2000)]), _ => :headroom(0))
  expect report.text() == """
    b2: passed
    a: tightened, size 1000, budget 1020 -> 1000
    b: tightened, size 2000, budget 2040 -> 2000
    """

  expect budgets.open_exception("a") == anns_exception(1080)
  budgets = reloaded(budgets)
  expect build_a(edit budgets, 1081) == (:exceeded, 1000, anns_exception(1080))
  expect build_a(edit budgets, 1080) == (:raised, 1080, none)
}

test "a build that's held, flagged or too large doesn't lower a limit" {
  var budgets = start_with_exception()
  expect build_a(edit budgets, 1010) == (:held, 1020, anns_exception(1100))
  expect budgets.evaluate("a", "b", 10, _ => :suspicious("tiny")).verdict == :flagged
  expect build_a(edit budgets, 1101) == (:exceeded, 1020, anns_exception(1100))
  expect build_a(edit budgets, 1100) == (:raised, 1100, none)
}

test "an exception that replaces a lowered one starts at its own limit" {
  var budgets = start_with_exception()
  _ = build_a(edit budgets, 400)
  expect budgets.record_exception("a", bos_exception(408)) fails :limit_not_above_budget
  expect budgets.open_exception("a") == anns_exception(488)
  budgets.record_exception("a", bos_exception(1100))
  expect budgets.open_exception("a") == bos_exception(1100)
  expect build_a(edit budgets, 1090) == (:raised, 1100, none)
}

test "an exception keeps its one byte when the largest budget falls to nothing" {
  var budgets = Budgets.new()
  _ = budgets.evaluate("a", "b1", Size.largest() - 1, _ => :headroom(0))
  budgets.record_exception("a", anns_exception(Size.largest()))
  expect build_a(edit budgets, 0) == (:tightened, 0, anns_exception(1))
  expect build_a(edit budgets, 2) == (:exceeded, 0, anns_exception(1))
  expect build_a(edit budgets, 1) == (:raised, 1, none)
}

test "a rerun doesn't hand savings back, but a new reason does" {
  var budgets = start_with_exception()
  _ = budgets.evaluate("a", "b2", 400)
  budgets = reloaded(budgets)
  expect_exception_refused(edit budgets, "a", anns_exception(1100), :already_recorded)
  expect budgets.budget("a") == 408 and budgets.open_exception("a")?.limit == 488
  expect budgets.evaluate("a", "b3", 1090).verdict == :exceeded

  budgets.record_exception("a", Exception { ..anns_exception(1100), reason: "Maps, again" })
  raised = budgets.evaluate("a", "b4", 1090)
  expect raised.verdict == :raised and raised.new_budget == 1100
  expect_exception_refused(edit budgets, "a", anns_exception(1100), :limit_not_above_budget)
}

test "a rerun doesn't reopen an exception that was withdrawn or used" {
  var budgets = start_with_exception()
  budgets.withdraw_exception("a", bos_withdrawal)
  expect_exception_refused(edit budgets, "a", anns_exception(1100), :already_recorded)
  expect budgets.open_exception("a") is none

  higher = anns_exception(1101)
  budgets.record_exception("a", higher)
  expect budgets.evaluate("a", "b2", 1030).new_budget == 1051
  expect budgets.open_exception("a") is none
  expect_exception_refused(edit budgets, "a", higher, :already_recorded)

  expect budgets.evaluate("b", "b3", 1000).new_budget == 1020
  budgets.record_exception("b", anns_exception(1100))
  expect budgets.open_exception("b") == anns_exception(1100)
}

test "nor one that was replaced, or closed by a retirement or a rename" {
  var budgets = start_with_exception()
  match each(0..3) {
    0 => budgets.record_exception("a", Exception { ..anns_exception(1100), person: "Bo" })
    1 => budgets.retire("a", anns_retirement)
    else => budgets.rename("a", "z", anns_renaming)
  }

  expect_exception_refused(edit budgets, "a", anns_exception(1100), :already_recorded)
}

test "a repeat is judged by each name's own history, since a rename copies none" {
  var budgets = start_with_exception()
  budgets.rename("a", "z", anns_renaming)
  budgets.record_exception("z", anns_exception(1100))
  budgets.rename("z", "a", anns_renaming)
  budgets = reloaded(budgets)
  expect budgets.history("a").size == 4 and budgets.history("z").size == 3
  for name in ["a", "z"] {
    expect budgets.open_exception(name) is none
    expect_exception_refused(edit budgets, name, anns_exception(1100), :already_recorded)
  }
}

test "it's the limit that the person gave that's compared, and not the lowered one" {
  var budgets = start_with_exception()
  _ = budgets.evaluate("a", "b2", 400)
  budgets.record_exception("a", anns_exception(488))
  expect budgets.history("a").size == 4
}
