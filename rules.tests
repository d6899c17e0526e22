test "a first build sets the budget to its size plus the headroom" {
  expect decide(none, none, 100, :headroom(5)) == Decision { verdict: :started, budget: 105 }
}

test "a budget tightens only when the size and headroom are below it" {
  expect decide(105, none, 99, :headroom(5)) == Decision { verdict: :tightened, budget: 104 }
  expect decide(105, none, each(100, 101, 105), :headroom(5))
    == Decision { verdict: :held, budget: 105 }
}

test "one byte over the budget is too much" {
  expect decide(105, none, 106, :headroom(5)) == Decision { verdict: :exceeded, budget: 105 }
}

test "the largest size and headroom add up exactly" {
  expect decide(none, none, 1 << 56, :headroom(1 << 56)).budget == 1 << 57
}

test "a flag keeps the budget, and doesn't excuse a build that's too large" {
  expect decide(105, none, 1, :suspicious("tiny")) == Decision { verdict: :flagged, budget: 105 }
  expect decide(105, none, 106, :suspicious("odd")) == Decision { verdict: :exceeded, budget: 105 }
}

test "a flagged first build gets no headroom" {
  expect decide(none, none, 100, :suspicious("odd")) == Decision { verdict: :started, budget: 100 }
}

test "an exception raises the budget as far as the build needs, and never past its limit" {
  expect decide(105, 200, 106, :headroom(5)) == Decision { verdict: :raised, budget: 111 }
  expect decide(105, 200, each(198, 200), :headroom(5))
    == Decision { verdict: :raised, budget: 200 }
  expect decide(105, 200, 201, :headroom(5)) == Decision { verdict: :exceeded, budget: 105 }
}

test "an exception does nothing for a build that fits" {
  expect decide(105, 200, 105, :headroom(5)) == Decision { verdict: :held, budget: 105 }
}

test "a flag doesn't overrule an exception, but leaves no headroom" {
  expect decide(105, 200, 150, :suspicious("odd")) == Decision { verdict: :raised, budget: 150 }
}
