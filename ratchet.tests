test "a component that was never built has no budget or history" {
  budgets = Budgets.new()
  expect budgets.budget("app") is none
  expect budgets.history("app").is_empty() and budgets.names().is_empty()
}

test "savings can't be spent again" {
  var budgets = Budgets.new()
  expect budgets.evaluate("app", "b1", 1000).new_budget == 1020
  expect budgets.evaluate("app", "b2", 800).new_budget == 816
  expect not budgets.evaluate("app", "b3", 1000).passed()
  expect budgets.budget("app") == 816
}

test "small steps can't creep past the budget" {
  var budgets = Budgets.new()
  for size in 1000..=1020 { expect budgets.evaluate("app", "b{size}", size).passed() }
  expect budgets.evaluate("app", "b1021", 1021).verdict == :exceeded
}

test "each component has its own history, which includes the builds that failed" {
  var budgets = Budgets.new()
  first = budgets.evaluate("web", "b1", 100)
  other = budgets.evaluate("cli", "b1", 5000)
  second = budgets.evaluate("web", "b2", 200)
  expect second
    == Evaluation { build: "b2", size: 200, verdict: :exceeded, old_budget: 102, new_budget: 102 }

  expect budgets.history("web") == [:evaluated(first), :evaluated(second)]
  expect budgets.history("cli") == [:evaluated(other)]
  expect budgets.names() == ["web", "cli"]
}

test "a share of a size is rounded up" {
  expect percent_of(0, 2) == 0 and percent_of(1, 2) == 1
  expect percent_of(100, 2) == 2 and percent_of(101, 2) == 3
  expect percent_of(Size.largest(), 100) == Size.largest()
}
