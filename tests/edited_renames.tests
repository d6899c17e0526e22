// Files in which a rename's entry doesn't match the old name's history.

import json
import ratchet { Budgets }
import ./file_text { file_of }
import ./helpers { anns_renaming, reloaded, start }

fn start_with_rename() -> Budgets {
  var budgets = start()
  budgets.rename("b", "c", anns_renaming)
  budgets
}

const history_of_a = `"a":[{"evaluated":{"build":"b1","size":1000,"advice":{"headroom":20},`
  + `"verdict":"started","new_budget":1020}}]`

const history_of_b = `"b":[{"evaluated":{"build":"b1","size":2000,"advice":{"headroom":40},`
  + `"verdict":"started","new_budget":2040}},{"retired":{"person":"Ann","reason":"New bundler"}}]`

const history_of_c =
  `"c":[{"renamed":{"person":"Ann","reason":"New bundler","old_name":"b","budget":2040}}]`

test "a rename's entry that has been edited is refused" {
  expect start_with_rename().to_json()
    == json.pretty(file_of([history_of_a, history_of_b, history_of_c]))

  (before, after) = each(
    ("2040", "9000"),
    ("2040", "2039"),
    ("2040", "9223372036854775807"),
    ("Ann", "Bo"),
    ("New bundler", "Other"),
    (`"b"`, `"a"`),
  )

  source = file_of([history_of_a, history_of_b, history_of_c.replace(before, after)])
  expect Budgets.from_json(source) fails :breaks_rules("c", 0)
}

test "a rename's entry is refused if the old name's history is gone" {
  expect Budgets.from_json(file_of([history_of_a, history_of_c])) fails :breaks_rules("c", 0)
}

test "the error is at the rename's entry, and not at the build after it" {
  var budgets = start_with_rename()
  _ = budgets.evaluate("c", "b2", 1500)
  source = budgets.to_json().replace(`"budget": 2040`, `"budget": 9000`)
  expect Budgets.from_json(source) fails :breaks_rules("c", 0)
}

// A history that takes a budget from another name, and is then retired.
fn passed_on(name: Str, old_name: Str, budget: Int) -> Text {
  by_ann = `"person":"Ann","reason":"New bundler"`
  "\"{name}\":[\{\"renamed\":\{{by_ann},\"old_name\":\"{old_name}\",\"budget\":{budget}}},"
    + "\{\"retired\":\{{by_ann}}}]"
}

test "two names can't vouch for each other's budget, if no build could have set it" {
  budget = each((1 << 57) + 1, Int.max_value())
  source = file_of([passed_on("p", "q", budget), passed_on("q", "p", budget)])
  expect Budgets.from_json(source) fails :breaks_rules("p", 0)
}

test "a rename still loads after its old name has come back, with another budget" {
  var budgets = start_with_rename()
  _ = budgets.evaluate("c", "b2", 1500)
  budgets.rename("c", "b", anns_renaming)
  budgets.rename("a", "z", anns_renaming)
  _ = budgets.evaluate("a", "b3", 500)

  loaded = reloaded(budgets)
  expect loaded == budgets and loaded.names() == ["a", "b", "c", "z"]
  expect loaded.names().map(name => loaded.budget(name)) == [510, 1530, 1530, 1020]
  expect loaded.names().filter(name => loaded.is_retired(name)) == ["c"]
}

test "the largest budget that a build can set loads after a rename" {
  var budgets = Budgets.new()
  _ = budgets.evaluate("x", "b1", 1 << 56, _ => :headroom(1 << 56))
  budgets.rename("x", "y", anns_renaming)
  expect reloaded(budgets).budget("y") == 1 << 57
}
