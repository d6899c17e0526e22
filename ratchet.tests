// One component's builds, each judged alone, and what a policy sees of them.

import system { FakeLog }
import ./tests/helpers { NoOpinion }

test "a component that was never built has no budget or history" {
  budgets = Budgets.new()
  expect budgets.budget("app") is none
  expect budgets.history("app").is_empty() and budgets.names().is_empty()
}

test "savings can't be spent again" {
  var budgets = Budgets.new()
  expect budgets.evaluate("app", "b1", 1000).new_budget == 1020
  expect budgets.evaluate("app", "b2", 800).new_budget == 816
  expect not budgets.evaluate("app", "b3", 1000).passed()
  expect budgets.budget("app") == 816
}

test "a build that's far too large doesn't start its component afresh" {
  var budgets = Budgets.new()
  _ = budgets.evaluate("app", "b1", 1000)
  expect budgets.evaluate("app", "b2", 5000).verdict == :exceeded
  expect budgets.budget("app") == 1020 and budgets.history("app").size == 2
}

test "small steps can't creep past the budget" {
  var budgets = Budgets.new()
  for size in 1000..=1020 { expect budgets.evaluate("app", "b{size}", size).passed() }
  expect budgets.evaluate("app", "b1021", 1021).verdict == :exceeded
}

test "each component has its own history, which includes the builds that failed" {
  var budgets = Budgets.new()
  first = budgets.evaluate("web", "b1", 100)
  other = budgets.evaluate("cli", "b1", 5000)
  second = budgets.evaluate("web", "b2", 200)
  expect second == Evaluation {
    build: "b2",
    size: 200,
    advice: :headroom(4),
    verdict: :exceeded,
    old_budget: 102,
    new_budget: 102,
  }

  expect budgets.history("web") == [:evaluated(first), :evaluated(second)]
  expect budgets.history("cli") == [:evaluated(other)]
  expect budgets.names() == ["web", "cli"]
}

test "a policy sees its own component as it was before the build" {
  var budgets = Budgets.new()
  first = budgets.evaluate("web", "b1", 100)
  _ = budgets.evaluate("cli", "b1", 5000)
  second = budgets.evaluate("web", "b2", 50, review => {
    expect review.name == "web" and review.size == 50 and review.budget == 102
    expect review.history == [:evaluated(first)]
    :headroom(7)
  })

  expect second.advice == :headroom(7) and second.new_budget == 57
}

test "a policy sees all of a long history" {
  var budgets = Budgets.new()
  first = budgets.evaluate("web", "b0", 100)
  for earlier in 1..=5000 {
    _ = budgets.evaluate("web", "b{earlier}", 100, review => {
      expect review.history.size == earlier and review.history[0] == :evaluated(first)
      :headroom(2)
    })
  }
}

test "a policy is asked once for each build, whatever the verdict" with Log = FakeLog.new() {
  var budgets = Budgets.new()
  for size in [100, 50, 50, 200] {
    _ = budgets.evaluate("web", "b", size, _ => {
      Log.line("asked")
      :headroom(0)
    })
  }

  expect Log.line.calls.size == 4
}

test "no headroom is large enough to raise a budget" {
  var budgets = Budgets.new()
  _ = budgets.evaluate("app", "b1", 100)
  evaluation = budgets.evaluate("app", "b2", each(0, 102, 103), _ => :headroom(Size.largest()))
  expect evaluation.new_budget == 102
}

fn doubt_halving(review: Review) -> Advice {
  if review.recent_sizes(2).any(earlier => review.size < earlier / 2) {
    return :suspicious("it halved")
  }

  :headroom(10)
}

test "a broken build that's flagged doesn't fail the good one after it" {
  var budgets = Budgets.new()
  verdicts = [1000, 0, 1000].map(size => budgets.evaluate("app", "b", size, doubt_halving).verdict)
  expect verdicts == [:started, :flagged, :held]
}

test "a policy can come to trust a drop that lasts" {
  var budgets = Budgets.new()
  verdicts =
    [1000, 300, 300, 300].map(size => { budgets.evaluate("app", "b", size, doubt_halving).verdict })

  expect verdicts == [:started, :flagged, :flagged, :tightened]
  expect budgets.budget("app") == 310
}

test "a policy that fails leaves no trace, even of a new component" {
  var budgets = Budgets.new()
  first = budgets.evaluate("web", "b1", 100)
  expect budgets.evaluate(each("web", "cli"), "b2", 50, _ => fail NoOpinion {}) fails NoOpinion {}
  expect budgets.names() == ["web"] and budgets.budget("web") == 102
  expect budgets.history("web") == [:evaluated(first)]
}
