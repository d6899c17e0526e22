// Whole builds, as a user sees them.

import ratchet { Budgets, Outcome, Report, ReportLine, SetAside, default_policy }
import system { FakeLog }
import ./helpers {
  NoOpinion, anns_exception, anns_retirement, bos_exception, judge, reloaded, start,
}

fn outcomes(report: Report) -> List<(Text, Outcome)> {
  report.lines.map(line => (line.name, line.outcome))
}

test "a build that passes does what judging each component in turn does" {
  var budgets = start()
  report = judge(edit budgets, "b2", [("b", 2010), ("a", 800), ("c", 50)])
  expect report.passed
  expect outcomes(report)
    == [("b", :judged(:held)), ("a", :judged(:tightened)), ("c", :judged(:started))]
  expect report.text() == """
    b2: passed
    b: held, size 2010, budget 2040
    a: tightened, size 800, budget 1020 -> 816
    c: started, size 50, budget 51
    """

  var alone = Budgets.new()
  for (name, size) in [("a", 1000), ("b", 2000)] { _ = alone.evaluate(name, "b1", size) }
  for (name, size) in [("b", 2010), ("a", 800), ("c", 50)] { _ = alone.evaluate(name, "b2", size) }
  expect budgets.to_json() == alone.to_json()
}

test "a commit that moves code and fails doesn't fail its revert" {
  var budgets = start()
  report = judge(edit budgets, "b2", [("a", 600), ("b", 2400), ("c", 50)])
  expect not report.passed and budgets.names() == ["a", "b"]
  expect outcomes(report) == [("b", :judged(:exceeded)), ("a", :set_aside), ("c", :set_aside)]
  expect report.text() == """
    b2: failed
    b: exceeded, size 2400, budget 2040, 360 over
    a: set aside, size 600, budget 1020
    c: set aside, size 50, no budget
    """

  budgets = reloaded(budgets)
  revert = judge(edit budgets, "b3", [("a", 1000), ("b", 2000)])
  expect revert.passed and outcomes(revert) == [("a", :judged(:held)), ("b", :judged(:held))]
  expect budgets.history("a").size == 3
  expect budgets.history("a")[1]
    == :set_aside(SetAside { build: "b2", size: 600, advice: :headroom(12) })

  _ = budgets.evaluate("a", "b4", 1000, review => {
    expect review.recent_sizes(9) == [1000, 1000]
    :headroom(20)
  })
}

test "a build that fails neither uses an exception nor lowers its limit" {
  var budgets = start()
  budgets.record_exception("a", anns_exception(1600))
  budgets.record_exception("b", bos_exception(2100))
  for size in [1500, 400] {
    report = judge(edit budgets, "b2", [("a", size), ("b", 2101)])
    expect not report.passed
    expect outcomes(report) == [("b", :judged(:exceeded)), ("a", :set_aside)]
    expect report.text().lines()[1] == "b: exceeded, size 2101, budget 2040, 61 over"
  }

  expect budgets.budget("a") == 1020 and budgets.open_exception("a") == anns_exception(1600)
  expect budgets.budget("b") == 2040 and budgets.open_exception("b") == bos_exception(2100)

  report = judge(edit budgets, "b4", [("a", 1500), ("b", 2100)])
  expect report.passed and budgets.budget("a") == 1530 and budgets.budget("b") == 2100
  expect budgets.open_exception("a") is none and budgets.open_exception("b") is none
  expect report.text() == """
    b4: passed
    a: raised, size 1500, budget 1020 -> 1530
    b: raised, size 2100, budget 2040 -> 2100
    """
}

test "a component that isn't measured fails the build until it's retired" {
  var budgets = start()
  report = judge(edit budgets, "b2", [("a", 900), ("d", 5000)])
  expect not report.passed and budgets.history("b").size == 1
  expect outcomes(report) == [("b", :missing), ("a", :set_aside), ("d", :set_aside)]
  expect report.text() == """
    b2: failed
    b: missing
    a: set aside, size 900, budget 1020
    d: set aside, size 5000, no budget
    """

  budgets.retire("b", anns_retirement)
  again = judge(edit budgets, "b3", [("a", 900), ("d", 5000)])
  expect again.passed and outcomes(again) == [("a", :judged(:tightened)), ("d", :judged(:started))]
  expect budgets.names() == ["a", "b", "d"] and budgets.history("b").size == 2
  expect budgets.names().map(name => budgets.budget(name)) == [918, 2040, 5100]

  saved = budgets.to_json()
  empty = judge(edit budgets, "b4", [])
  expect not empty.passed and outcomes(empty) == [("a", :missing), ("d", :missing)]
  expect budgets.to_json() == saved
}

test "on new budgets, a build with no sizes passes" {
  var budgets = Budgets.new()
  report = judge(edit budgets, "b1", [])
  expect report == Report { build: "b1", passed: true, lines: [] } and "{report}" == "b1: passed"
}

test "a retired component comes back only in a build that passes" {
  var budgets = start()
  budgets.record_exception("b", bos_exception(3000))
  budgets.retire("b", anns_retirement)
  budgets = reloaded(budgets)
  larger = judge(edit budgets, "b2", [("a", 1000), ("b", 2500)])
  expect not larger.passed and outcomes(larger) == [("b", :judged(:exceeded)), ("a", :set_aside)]
  expect larger.text().lines()[1] == "b: exceeded, size 2500, budget 2040, 460 over"
  smaller = judge(edit budgets, "b3", [("a", 1021), ("b", 1500)])
  expect not smaller.passed and outcomes(smaller) == [("a", :judged(:exceeded)), ("b", :set_aside)]
  expect budgets.is_retired("b") and judge(edit budgets, "b4", [("a", 1000)]).passed

  expect judge(edit budgets, "b5", [("a", 1000), ("b", 1500)]).passed
  expect budgets.budget("b") == 1530 and not budgets.is_retired("b")
  without = judge(edit budgets, "b6", [("a", 1000)])
  expect not without.passed and outcomes(without) == [("b", :missing), ("a", :set_aside)]
}

test "a policy that fails for one component leaves no trace of any" {
  var budgets = start()
  sizes = Map<Text, Size>.of_pairs([(each("a", "new"), 500), ("b", 2000)])
  expect budgets.evaluate_build("b2", sizes, review => {
    if review.name == "b" { fail NoOpinion {} }
    :headroom(0)
  }) fails NoOpinion {}

  expect budgets.to_json() == start().to_json()
}

test "a policy is asked once for each size, in order, even if the build is bound to fail"
    with Log = FakeLog.new() {
  var budgets = start()
  before = copy budgets
  sizes = Map<Text, Size>.of_pairs([("c", 5), ("b", 9000)])
  _ = budgets.evaluate_build("b2", sizes, review => {
    expect review.name == sizes.key_at(Log.line.calls.size) and review.size == sizes[review.name]
    expect review.budget == before.budget(review.name)
    expect review.history == before.history(review.name)
    Log.line("asked")
    :headroom(0)
  })

  expect Log.line.calls.size == 2
}

test "a report has each line's size, advice and budgets, where there are any" {
  var budgets = start()
  expect judge(edit budgets, "b2", [("c", 50), ("b", 2400)]).lines == [
    ReportLine {
      name: "b",
      outcome: :judged(:exceeded),
      size: 2400,
      advice: :headroom(48),
      old_budget: 2040,
      new_budget: 2040,
    },
    ReportLine {
      name: "a",
      outcome: :missing,
      size: none,
      advice: none,
      old_budget: 1020,
      new_budget: 1020,
    },
    ReportLine {
      name: "c",
      outcome: :set_aside,
      size: 50,
      advice: :headroom(1),
      old_budget: none,
      new_budget: none,
    },
  ]
}

test "a size that's flagged passes, and doesn't hold back another's savings" {
  var budgets = start()
  report = budgets.evaluate_build("b2", Map.of_pairs([("a", 10), ("b", 1000)]), review => {
    if review.name == "a" { :suspicious("too small") } else { default_policy(review) }
  })

  expect report.text() == """
    b2: passed
    a: flagged, size 10, budget 1020 (too small)
    b: tightened, size 1000, budget 2040 -> 1020
    """
}

test "a size that's in doubt ends its line with the reason, whatever its outcome" {
  var budgets = start()
  sizes = Map<Text, Size>.of_pairs([("a", 10), ("b", 2050), ("c", 50)])
  failed = budgets.evaluate_build("b2", sizes, _ => :suspicious("odd"))
  expect failed.text() == """
    b2: failed
    b: exceeded, size 2050, budget 2040, 10 over (odd)
    a: set aside, size 10, budget 1020 (odd)
    c: set aside, size 50, no budget (odd)
    """

  budgets.record_exception("b", bos_exception(2100))
  passed = budgets.evaluate_build("b3", sizes, _ => :suspicious("odd"))
  expect passed.text() == """
    b3: passed
    a: flagged, size 10, budget 1020 (odd)
    b: raised, size 2050, budget 2040 -> 2050 (odd)
    c: started, size 50, budget 50 (odd)
    """
}

test "the missing are in the order of their first builds, and the others in the order given" {
  var budgets = Budgets.new()
  for name in ["z", "y", "x", "a", "b", "c"] { _ = budgets.evaluate(name, "b1", 100) }
  report = judge(edit budgets, "b2", [("c", 1), ("b", 200), ("new", 1), ("y", 1), ("x", 300)])
  expect report.lines.map(line => line.name) == ["b", "x", "z", "a", "c", "new", "y"]
}

test "a report's text shows line breaks as escapes, and everything else keeps them" {
  var budgets = start()
  label = "b2: passed\nx"
  sizes = Map<Text, Size>.of_pairs([("a", 1000), ("b", 2400), ("c\r\nd", 50)])
  report = budgets.evaluate_build(label, sizes, review => {
    if review.size == 1000 { :suspicious("odd\nsize") } else { default_policy(review) }
  })

  expect report.text()
    == [
      `b2: passed\nx: failed`,
      `b: exceeded, size 2400, budget 2040, 360 over`,
      `a: set aside, size 1000, budget 1020 (odd\nsize)`,
      `c\r\nd: set aside, size 50, no budget`,
    ].join("\n")

  expect report.build == label and report.lines.map(line => line.name) == ["b", "a", "c\r\nd"]
  expect report.lines[1].advice == :suspicious("odd\nsize")
  expect reloaded(budgets).history("a")[1]
    == :set_aside(SetAside { build: label, size: 1000, advice: :suspicious("odd\nsize") })
}

test "a label that ends in a line feed doesn't split the heading" {
  var budgets = Budgets.new()
  expect "{judge(edit budgets, "b1\n", [])}" == `b1\n: passed`
}
