// Renames, as a user sees them. saved_renames.tests has their entries in the saved file.

import ratchet { Budgets, Refusal, Renamed, Renaming, Retirement }
import ./helpers { anns_renaming, anns_retirement, bos_exception, judge, reloaded, start }

fn expect_rename_refused(
  edit budgets: Budgets,
  old_name: Str,
  new_name: Str,
  refusal: Refusal,
  renaming: Renaming = anns_renaming,
) {
  saved = budgets.to_json()
  expect budgets.rename(old_name, new_name, renaming) fails refusal
  expect budgets.to_json() == saved
}

test "a rename retires the old name, and the new one is judged against its budget" {
  var budgets = start()
  budgets.rename("b", "c", anns_renaming)
  expect budgets.names() == ["a", "b", "c"]
  expect budgets.is_retired("b") and budgets.budget("b") == 2040
  retirement = Retirement { person: "Ann", reason: "New bundler" }
  expect budgets.history("b") == start().history("b") + [:retired(retirement)]
  expect not budgets.is_retired("c") and budgets.budget("c") == 2040
  renamed = Renamed { person: "Ann", reason: "New bundler", old_name: "b", budget: 2040 }
  expect budgets.history("c") == [:renamed(renamed)]

  expect judge(edit budgets, "b2", [("a", 1000), ("c", 5000)]).text() == """
    b2: failed
    c: exceeded, size 5000, budget 2040, 2960 over
    a: set aside, size 1000, budget 1020
    """

  expect judge(edit budgets, "b3", [("a", 1000), ("c", 1500)]).text() == """
    b3: passed
    a: held, size 1000, budget 1020
    c: tightened, size 1500, budget 2040 -> 1530
    """
}

test "a new name goes last among the missing, and is missing if a build still uses the old one" {
  var budgets = start()
  budgets.rename("a", "z", anns_renaming)
  expect judge(edit budgets, "empty", []).text() == "empty: failed\nb: missing\nz: missing"
  expect judge(edit budgets, "b2", [("a", 1000), ("b", 2000)]).text() == """
    b2: failed
    z: missing
    a: set aside, size 1000, budget 1020
    b: set aside, size 2000, budget 2040
    """

  expect budgets.is_retired("a")
}

test "a build that measures both names brings the old one back, and later builds need it" {
  var budgets = start()
  budgets.rename("b", "c", anns_renaming)
  both = judge(edit budgets, "b2", [("a", 1000), ("b", 2000), ("c", 2000)])
  expect both.passed and both.lines.map(line => line.outcome) == [:judged(:held); 3]
  expect not budgets.is_retired("b")
  expect judge(edit budgets, "b3", [("a", 1000), ("c", 2000)]).text() == """
    b3: failed
    b: missing
    a: set aside, size 1000, budget 1020
    c: set aside, size 2000, budget 2040
    """
}

test "an exception doesn't follow a rename" {
  var budgets = start()
  budgets.record_exception("b", bos_exception(3000))
  budgets.rename("b", "c", anns_renaming)
  expect budgets.open_exception("b") is none and budgets.open_exception("c") is none
  expect budgets.evaluate("c", "b2", 2500).verdict == :exceeded

  budgets.record_exception("c", bos_exception(3000))
  expect budgets.evaluate("c", "b3", 2500).verdict == :raised
  expect budgets.budget("c") == 2550 and budgets.budget("b") == 2040
}

test "reverting a rename keeps the savings that were made meanwhile" {
  var budgets = start()
  budgets.rename("b", "c", anns_renaming)
  expect judge(edit budgets, "b2", [("a", 1000), ("c", 1500)]).passed
  budgets.rename("c", "b", anns_renaming)
  expect budgets.names() == ["a", "b", "c"]
  expect not budgets.is_retired("b") and budgets.is_retired("c")
  for name in ["b", "c"] {
    expect budgets.budget(name) == 1530 and budgets.history(name).size == 3
  }

  budgets = reloaded(budgets)
  expect judge(edit budgets, "b3", [("a", 1000), ("b", 1600)]).text() == """
    b3: failed
    b: exceeded, size 1600, budget 1530, 70 over
    a: set aside, size 1000, budget 1020
    """
}

test "a name that comes back loses its exception, and its policy sees only its own sizes" {
  var budgets = start()
  budgets.rename("b", "c", anns_renaming)
  _ = budgets.evaluate("c", "b2", 2010)
  budgets.record_exception("b", bos_exception(3000))
  budgets.rename("c", "b", anns_renaming)
  expect budgets.budget("b") == 2040 and budgets.open_exception("b") is none
  evaluation = budgets.evaluate("b", "b3", 2041, review => {
    expect review.recent_sizes(9) == [2000]
    :headroom(0)
  })

  expect evaluation.verdict == :exceeded
}

test "a rename that's refused says why, and changes nothing" {
  var budgets = start()
  blank = each("", " \t\n", "\u{a0}")
  expect_rename_refused(edit budgets, "x", "y", :unknown_component)
  expect_rename_refused(edit budgets, "b", "a", :new_name_in_use)
  expect_rename_refused(edit budgets, "b", "b", :new_name_in_use)
  expect_rename_refused(edit budgets, "b", "c", :blank_person, Renaming {
    ..anns_renaming,
    person: blank,
  })

  expect_rename_refused(edit budgets, "b", "c", :blank_reason, Renaming {
    ..anns_renaming,
    reason: blank,
  })

  budgets.retire("b", anns_retirement)
  for new_name in ["a", "b", "c"] {
    expect_rename_refused(edit budgets, "b", new_name, :already_retired)
  }

  expect budgets.names() == ["a", "b"]
}

test "a rename can't raise a retired component's budget, even with the old name's exception" {
  var budgets = start()
  budgets.record_exception("a", bos_exception(3000))
  budgets.rename("a", "z", anns_renaming)
  budgets.record_exception("b", bos_exception(3000))
  expect_rename_refused(edit budgets, "b", "a", :new_name_has_lower_budget)
}

test "reverting a rename after a rise takes an exception for the name that comes back" {
  var budgets = start()
  budgets.rename("b", "c", anns_renaming)
  budgets.record_exception("c", bos_exception(3000))
  expect budgets.evaluate("c", "b2", 2500).new_budget == 2550
  expect_rename_refused(edit budgets, "c", "b", :new_name_has_lower_budget)
  budgets.record_exception("b", bos_exception(2549))
  expect_rename_refused(edit budgets, "c", "b", :new_name_has_lower_budget)

  budgets.record_exception("b", bos_exception(each(2550, 9000)))
  budgets.rename("c", "b", anns_renaming)
  expect budgets.budget("b") == 2550 and budgets.open_exception("b") is none
  expect reloaded(budgets) == budgets
}
