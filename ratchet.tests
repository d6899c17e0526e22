import system { FakeLog }
import ./tests/helpers {
  NoOpinion, anns_exception, anns_retirement, bos_exception, bos_withdrawal, reloaded,
}

test "a component that was never built has no budget or history" {
  budgets = Budgets.new()
  expect budgets.budget("app") is none
  expect budgets.history("app").is_empty() and budgets.names().is_empty()
}

test "savings can't be spent again" {
  var budgets = Budgets.new()
  expect budgets.evaluate("app", "b1", 1000).new_budget == 1020
  expect budgets.evaluate("app", "b2", 800).new_budget == 816
  expect not budgets.evaluate("app", "b3", 1000).passed()
  expect budgets.budget("app") == 816
}

test "a build that's far too large doesn't start its component afresh" {
  var budgets = Budgets.new()
  _ = budgets.evaluate("app", "b1", 1000)
  expect budgets.evaluate("app", "b2", 5000).verdict == :exceeded
  expect budgets.budget("app") == 1020 and budgets.history("app").size == 2
}

test "small steps can't creep past the budget" {
  var budgets = Budgets.new()
  for size in 1000..=1020 { expect budgets.evaluate("app", "b{size}", size).passed() }
  expect budgets.evaluate("app", "b1021", 1021).verdict == :exceeded
}

test "each component has its own history, which includes the builds that failed" {
  var budgets = Budgets.new()
  first = budgets.evaluate("web", "b1", 100)
  other = budgets.evaluate("cli", "b1", 5000)
  second = budgets.evaluate("web", "b2", 200)
  expect second == Evaluation {
    build: "b2",
    size: 200,
    advice: :headroom(4),
    verdict: :exceeded,
    old_budget: 102,
    new_budget: 102,
  }

  expect budgets.history("web") == [:evaluated(first), :evaluated(second)]
  expect budgets.history("cli") == [:evaluated(other)]
  expect budgets.names() == ["web", "cli"]
}

test "a policy sees its own component as it was before the build" {
  var budgets = Budgets.new()
  first = budgets.evaluate("web", "b1", 100)
  _ = budgets.evaluate("cli", "b1", 5000)
  second = budgets.evaluate("web", "b2", 50, review => {
    expect review.name == "web" and review.size == 50 and review.budget == 102
    expect review.history == [:evaluated(first)]
    :headroom(7)
  })

  expect second.advice == :headroom(7) and second.new_budget == 57
}

test "a policy sees all of a long history" {
  var budgets = Budgets.new()
  first = budgets.evaluate("web", "b0", 100)
  for earlier in 1..=5000 {
    _ = budgets.evaluate("web", "b{earlier}", 100, review => {
      expect review.history.size == earlier and review.history[0] == :evaluated(first)
      :headroom(2)
    })
  }
}

test "a policy is asked once for each build, whatever the verdict" with Log = FakeLog.new() {
  var budgets = Budgets.new()
  for size in [100, 50, 50, 200] {
    _ = budgets.evaluate("web", "b", size, _ => {
      Log.line("asked")
      :headroom(0)
    })
  }

  expect Log.line.calls.size == 4
}

test "no headroom is large enough to raise a budget" {
  var budgets = Budgets.new()
  _ = budgets.evaluate("app", "b1", 100)
  evaluation = budgets.evaluate("app", "b2", each(0, 102, 103), _ => :headroom(Size.largest()))
  expect evaluation.new_budget == 102
}

fn doubt_halving(review: Review) -> Advice {
  if review.recent_sizes(2).any(earlier => review.size < earlier / 2) {
    return :suspicious("it halved")
  }

  :headroom(10)
}

test "a broken build that's flagged doesn't fail the good one after it" {
  var budgets = Budgets.new()
  verdicts = [1000, 0, 1000].map(size => budgets.evaluate("app", "b", size, doubt_halving).verdict)
  expect verdicts == [:started, :flagged, :held]
}

test "a policy can come to trust a drop that lasts" {
  var budgets = Budgets.new()
  verdicts =
    [1000, 300, 300, 300].map(size => { budgets.evaluate("app", "b", size, doubt_halving).verdict })

  expect verdicts == [:started, :flagged, :flagged, :tightened]
  expect budgets.budget("app") == 310
}

test "a policy that fails leaves no trace, even of a new component" {
  var budgets = Budgets.new()
  first = budgets.evaluate("web", "b1", 100)
  expect budgets.evaluate(each("web", "cli"), "b2", 50, _ => fail NoOpinion {}) fails NoOpinion {}
  expect budgets.names() == ["web"] and budgets.budget("web") == 102
  expect budgets.history("web") == [:evaluated(first)]
}

// Both components have a budget of 1020.
fn web_and_cli() -> Budgets {
  var budgets = Budgets.new()
  for name in ["web", "cli"] { _ = budgets.evaluate(name, "b1", 1000) }
  budgets
}

test "an exception raises a budget once" {
  var budgets = web_and_cli()
  budgets.record_exception("web", anns_exception(2000))
  expect budgets.budget("web") == 1020 and budgets.open_exception("web") == anns_exception(2000)
  expect budgets.evaluate("web", "b2", 1500).verdict == :raised
  expect budgets.budget("web") == 1530 and budgets.open_exception("web") is none
  expect budgets.evaluate("web", "b3", 1600).verdict == :exceeded
}

test "an exception is for one component" {
  var budgets = web_and_cli()
  budgets.record_exception("web", anns_exception(2000))
  expect budgets.evaluate("cli", "b2", 1500).verdict == :exceeded
}

test "an exception waits through builds that don't use it" {
  var budgets = web_and_cli()
  budgets.record_exception("web", anns_exception(2000))

  // The tightening saves 102 bytes, so the limit is then 1898.
  verdicts = [1000, 900, 1899, 1898].map(size => budgets.evaluate("web", "b", size).verdict)
  expect verdicts == [:held, :tightened, :exceeded, :raised]
}

test "a later exception replaces an open one, even with a lower limit" {
  var budgets = web_and_cli()
  budgets.record_exception("web", anns_exception(2000))
  budgets.record_exception("web", anns_exception(1200))
  verdicts = [1500, 1200, 1500].map(size => budgets.evaluate("web", "b", size).verdict)
  expect verdicts == [:exceeded, :raised, :exceeded]
}

test "a withdrawn exception can't be used, and stays in the history" {
  var budgets = web_and_cli()
  budgets.record_exception("web", anns_exception(2000))
  budgets.withdraw_exception("web", bos_withdrawal)
  expect budgets.history("web")[1..]
    == [:exception_recorded(anns_exception(2000)), :exception_withdrawn(bos_withdrawal)]
  expect budgets.evaluate("web", "b2", 1500).verdict == :exceeded
}

test "an exception needs a known component, a person, a reason and room to rise" {
  var budgets = web_and_cli()
  blank = each("", " \t\n", "\u{a0}")
  expect budgets.record_exception("wbe", anns_exception(2000)) fails :unknown_component
  expect budgets.record_exception("web", Exception {
    ..anns_exception(2000),
    person: blank,
  }) fails :blank_person

  expect budgets.record_exception("web", Exception {
    ..anns_exception(2000),
    reason: blank,
  }) fails :blank_reason

  expect budgets.record_exception("web", anns_exception(1020)) fails :limit_not_above_budget
  expect budgets == web_and_cli()
}

test "a withdrawal needs an open exception, a person and a reason" {
  var budgets = web_and_cli()
  budgets.record_exception("web", anns_exception(2000))
  expect budgets.withdraw_exception("wbe", bos_withdrawal) fails :unknown_component
  expect budgets.withdraw_exception("cli", bos_withdrawal) fails :no_open_exception
  expect budgets.withdraw_exception("web", Withdrawal {
    ..bos_withdrawal,
    person: "",
  }) fails :blank_person

  expect budgets.withdraw_exception("web", Withdrawal {
    ..bos_withdrawal,
    reason: "",
  }) fails :blank_reason

  expect budgets.open_exception("web") == anns_exception(2000)
}

// The budget is 1020, and Ann allows it 80 bytes more.
fn web_with_exception() -> Budgets {
  var budgets = Budgets.new()
  _ = budgets.evaluate("web", "b1", 1000)
  budgets.record_exception("web", anns_exception(1100))
  budgets
}

// Returns a build's verdict, and the budget and the open exception that it leaves.
fn Budgets.build_web(edit self, size: Size) -> (Verdict, Budget, Exception?) {
  evaluation = @evaluate("web", "b", size)
  (evaluation.verdict, evaluation.new_budget, @open_exception("web"))
}

test "savings lower an open exception's limit, but not its entry's" {
  var budgets = web_with_exception()
  expect budgets.build_web(400) == (:tightened, 408, anns_exception(488))
  expect budgets.history("web")[1] == :exception_recorded(anns_exception(1100))
  for size in [1090, 489] {
    expect budgets.build_web(size) == (:exceeded, 408, anns_exception(488))
  }

  expect budgets.build_web(488) == (:raised, 488, none)
  expect budgets.history("web").size == 6
}

test "each saving lowers the limit again, and it survives saving and loading" {
  var budgets = web_with_exception()
  expect budgets.build_web(990) == (:tightened, 1010, anns_exception(1090))
  budgets = reloaded(budgets)
  expect budgets.build_web(900) == (:tightened, 918, anns_exception(998))
  budgets = reloaded(budgets)
  expect budgets.open_exception("web") == anns_exception(998)
  expect budgets.build_web(950) == (:raised, 969, none)
}

test "a build that's held, flagged or too large doesn't lower a limit" {
  var budgets = web_with_exception()
  expect budgets.build_web(1010) == (:held, 1020, anns_exception(1100))
  expect budgets.evaluate("web", "b", 10, _ => :suspicious("tiny")).verdict == :flagged
  expect budgets.build_web(1101) == (:exceeded, 1020, anns_exception(1100))
  expect budgets.build_web(1100) == (:raised, 1100, none)
}

test "an exception that replaces a lowered one starts at its own limit" {
  var budgets = web_with_exception()
  _ = budgets.build_web(400)
  expect budgets.record_exception("web", bos_exception(408)) fails :limit_not_above_budget
  expect budgets.open_exception("web") == anns_exception(488)
  budgets.record_exception("web", bos_exception(1100))
  expect budgets.open_exception("web") == bos_exception(1100)
  expect budgets.build_web(1090) == (:raised, 1100, none)
}

test "an exception keeps its one byte when the largest budget falls to nothing" {
  var budgets = Budgets.new()
  _ = budgets.evaluate("web", "b1", Size.largest() - 1, _ => :headroom(0))
  budgets.record_exception("web", anns_exception(Size.largest()))
  expect budgets.build_web(0) == (:tightened, 0, anns_exception(1))
  expect budgets.build_web(2) == (:exceeded, 0, anns_exception(1))
  expect budgets.build_web(1) == (:raised, 1, none)
}

test "a retired component keeps its budget, its history and its place, but not its exception" {
  var budgets = web_and_cli()
  budgets.record_exception("web", anns_exception(3000))
  earlier = copy budgets.history("web")
  budgets.retire("web", anns_retirement)
  expect budgets.is_retired("web") and not budgets.is_retired("cli")
  expect budgets.budget("web") == 1020 and budgets.open_exception("web") is none
  expect budgets.history("web") == earlier + [:retired(anns_retirement)]
  expect budgets.names() == ["web", "cli"]
}

test "retiring needs a known component that isn't retired yet, a person and a reason" {
  var budgets = web_and_cli()
  blank = each("", " \t\n", "\u{a0}")
  expect budgets.retire("wbe", anns_retirement) fails :unknown_component
  expect budgets.retire("cli", Retirement { ..anns_retirement, person: blank }) fails :blank_person
  expect budgets.retire("cli", Retirement { ..anns_retirement, reason: blank }) fails :blank_reason
  expect budgets == web_and_cli() and not budgets.is_retired("wbe")

  budgets.retire("cli", anns_retirement)
  budgets.record_exception("cli", anns_exception(3000))
  before = copy budgets
  expect budgets.retire("cli", anns_retirement) fails :already_retired
  expect budgets == before
}

test "a retired component is judged against the budget that it kept, and comes back by passing" {
  var budgets = Budgets.new()
  _ = budgets.evaluate("cli", "b1", 2000)
  budgets.retire("cli", anns_retirement)
  expect budgets.evaluate("cli", "b2", 2500).verdict == :exceeded
  budgets.record_exception("cli", anns_exception(3000))
  expect budgets.is_retired("cli")

  last = budgets.evaluate("cli", "b3", 2500)
  expect last.verdict == :raised and last.new_budget == 2550
  expect not budgets.is_retired("cli") and budgets.history("cli").size == 5
}

test "a flagged build brings a component back, and a withdrawal doesn't" {
  var budgets = web_and_cli()
  budgets.retire("cli", anns_retirement)
  budgets.record_exception("cli", anns_exception(3000))
  budgets.withdraw_exception("cli", bos_withdrawal)
  expect budgets.is_retired("cli")
  expect budgets.evaluate("cli", "b2", 1, _ => :suspicious("tiny")).verdict == :flagged
  expect not budgets.is_retired("cli")
}
