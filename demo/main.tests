import ratchet { Budget, Verdict }
import system { FakeLog, FakeStdout }
import /tests/helpers { anns_exception, anns_renaming, anns_retirement, start }

test "the demo's budget tightens, survives a broken build, and rises once" {
  var stdout = FakeStdout.new()
  code = with Console = edit stdout, Log = FakeLog.new() { main() }
  expect code == 0
  expect stdout.out.utf8_lossy() == """
    first: 500,000 bytes, started, budget 505,000
    cleanup: 400,000 bytes, tightened, budget 404,000
    broken: 120 bytes, flagged, budget 404,000
      Look into this build: it's less than half of a recent size.
    mended: 401,000 bytes, held, budget 404,000
    maps: 450,000 bytes, exceeded, budget 404,000
    Ann allows up to 480,000 bytes.
    maps: 450,000 bytes, raised, budget 454,500
    fonts: 470,000 bytes, exceeded, budget 454,500

    """
}

// Returns each size's verdict and budget, after b's budget of 2,040 has gone to a new name.
fn judged_after_rename(sizes: [Size]) -> List<(Verdict, Budget)> {
  var budgets = start()
  budgets.rename("b", "c", anns_renaming)
  sizes.map(size => {
    evaluation = budgets.evaluate("c", "b", size, cautious_policy)
    (evaluation.verdict, evaluation.new_budget)
  })
}

test "a broken build just after a rename doesn't fail the good one after it" {
  expect judged_after_rename([0, 2000]) == [(:flagged, 2040), (:tightened, 2020)]
}

test "a drop just after a rename is doubted for two builds, and trusted on the third" {
  expect judged_after_rename([0, 0, 0]) == [(:flagged, 2040), (:flagged, 2040), (:tightened, 0)]
}

test "half the budget isn't doubted, but a byte less is" {
  expect judged_after_rename([1019]) == [(:flagged, 2040)]
  expect judged_after_rename([1020]) == [(:tightened, 1031)]
}

test "a name that comes back with two sizes is compared with those, and not with its budget" {
  var budgets = start()
  expect budgets.evaluate("a", "b2", 1000, cautious_policy).new_budget == 1010
  budgets.retire("a", anns_retirement)
  budgets.record_exception("a", anns_exception(2040))
  budgets.rename("b", "a", anns_renaming)

  var other = copy budgets
  doubted = other.evaluate("a", "b3", 499, cautious_policy)
  expect doubted.verdict == :flagged and doubted.new_budget == 2040
  expect doubted.advice == :suspicious("it's less than half of a recent size")

  trusted = budgets.evaluate("a", "b3", 600, cautious_policy)
  expect trusted.verdict == :tightened and trusted.new_budget == 606
}

type Name = a | b | c

// The policy rounds half of a recent size down, so it never doubts a drop from 1.
type GoodSize = Int where 2 <= it <= 5000
type Step = good_build(GoodSize) | rename_to(Name)

test "however a name got its budget, two builds that measure 0 don't move it" (
  first: GoodSize,
  steps: List<Step>,
) {
  var budgets = Budgets.new(), current = Name.a
  _ = budgets.evaluate(current.name, "first", first, cautious_policy)
  for step in steps {
    match step {
      :good_build(size) => _ = budgets.evaluate(current.name, "good", size, cautious_policy)
      :rename_to(name) if name != current => {
        budgets.rename(current.name, name.name, anns_renaming)
        current = name
      }
      :rename_to(_) => {}
    }

    var tried = copy budgets
    for _ in 0..2 {
      expect tried.evaluate(current.name, "broken", 0, cautious_policy).verdict == :flagged
    }

    expect tried.budget(current.name) == budgets.budget(current.name)
  }
}

test "half of an odd budget isn't rounded down" {
  review = Review { name: "c", size: 1020, budget: 2041, history: [] }
  expect cautious_policy(review) == :suspicious("it's less than half of the budget")
}
