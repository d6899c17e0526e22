// A rename's entry in the saved file: when it loads, and when it's refused.

import json
import ratchet { Budgets, Renamed }
import ./file_text {
  as_old_file, exception_entry, file_of, history_of, retired_entry, set_aside_entry, started_entry,
  tightened_entry, web_file, with_entries_added,
}
import ./helpers { anns_renaming, reloaded, start }

// The two entries that Ann's renaming makes, under the old name and the new one.
const old_name_entry = `{"retired":{"person":"Ann","reason":"New bundler"}}`

fn renamed_entry(old_name: Str, budget: Int) -> Text {
  `{"renamed":{"person":"Ann","reason":"New bundler",`
    + "\"old_name\":\"{old_name}\",\"budget\":{budget}}}"
}

// A file in which web has these entries, and app was retired with this budget, to be renamed.
fn file_with_app(budget: Int, entries: [Str]) -> Text {
  built = `{"evaluated":{"build":"b1","size":0,"advice":{"headroom":`
    + "{budget}},"
    + `"verdict":"started","new_budget":`
    + "{budget}}}"

  file_of([history_of("web", entries), history_of("app", [built, old_name_entry])])
}

test "a rename's entry loads and saves, sets the budget, and leaves no exception or retirement" {
  (earlier, budget): (List<Text>, Int) = each(
    ([], 2040),
    ([started_entry, retired_entry], 0),
    ([started_entry, retired_entry], 1020),
    ([started_entry, retired_entry, exception_entry], 500),
    ([started_entry, retired_entry, exception_entry], 1100),
  )

  source = file_with_app(budget, earlier + [renamed_entry("app", budget)])
  budgets = Budgets.from_json(source)
  expect budgets.budget("web") == budget and budgets.open_exception("web") is none
  expect not budgets.is_retired("web") and budgets.to_json() == json.pretty(source)
}

test "a rename's entry that the rules wouldn't have made is refused" {
  plain = file_with_app(1020, [renamed_entry("app", 1020)])
  from_web = renamed_entry("web", 1020)
  (source, index) = each(
    (plain.replace("Ann", " "), 0),
    (plain.replace("New bundler", ""), 0),
    (web_file([from_web]), 0),
    (web_file([started_entry, old_name_entry, from_web]), 2),
    (file_with_app(1020, [started_entry, renamed_entry("app", 1020)]), 1),
    (file_with_app(1020, [renamed_entry("app", 1020), renamed_entry("app", 1020)]), 1),
    (as_old_file(plain), 0),
    (plain.replace(`{},`, `{"web":1},`), 0),
  )

  expect Budgets.from_json(source) fails :breaks_rules("web", index)
  expect Budgets.from_json(web_file([renamed_entry("app", -1)])) fails :malformed(_)
}

test "a rename's entry can't raise a budget past what an open exception allows" {
  (earlier, budget): (List<Text>, Int) = each(
    ([started_entry, retired_entry], 1021),
    ([started_entry, exception_entry, retired_entry], 1021),
    ([started_entry, retired_entry, exception_entry], 1101),
  )

  source = file_with_app(budget, earlier + [renamed_entry("app", budget)])
  expect Budgets.from_json(source) fails :breaks_rules("web", earlier.size)
}

test "the entries after a rename's are checked against the budget that it gave" {
  sound = file_with_app(1020, [renamed_entry("app", 1020), tightened_entry])
  expect Budgets.from_json(sound).budget("web") == 408

  later = each(started_entry, tightened_entry, set_aside_entry(1020))
  source = file_with_app(1019, [renamed_entry("app", 1019), later])
  expect Budgets.from_json(source) fails :breaks_rules("web", 1)
}

fn start_with_rename() -> Budgets {
  var budgets = start()
  budgets.rename("b", "c", anns_renaming)
  budgets
}

// The histories that `start_with_rename` saves.
const history_of_a = history_of("a", [started_entry])

const history_of_b = history_of("b", [
  `{"evaluated":{"build":"b1","size":2000,"advice":{"headroom":40},`
    + `"verdict":"started","new_budget":2040}}`,
  old_name_entry,
])

const history_of_c = history_of("c", [renamed_entry("b", 2040)])

test "a rename's entry that has been edited is refused" {
  expect start_with_rename().to_json()
    == json.pretty(file_of([history_of_a, history_of_b, history_of_c]))

  (before, after) = each(
    ("2040", "9000"),
    ("2040", "2039"),
    ("2040", "9223372036854775807"),
    ("Ann", "Bo"),
    ("New bundler", "Other"),
    (`"b"`, `"a"`),
  )

  source = file_of([history_of_a, history_of_b, history_of_c.replace(before, after)])
  expect Budgets.from_json(source) fails :breaks_rules("c", 0)
}

test "a rename's entry is refused if the old name's history is gone" {
  expect Budgets.from_json(file_of([history_of_a, history_of_c])) fails :breaks_rules("c", 0)
}

test "the error is at the rename's entry, and not at the build after it" {
  var budgets = start_with_rename()
  _ = budgets.evaluate("c", "b2", 1500)
  source = budgets.to_json().replace(`"budget": 2040`, `"budget": 9000`)
  expect Budgets.from_json(source) fails :breaks_rules("c", 0)
}

test "two names can't vouch for each other's budget, if no build could have set it" {
  budget = each((1 << 57) + 1, Int.max_value())
  source = file_of([
    history_of("p", [renamed_entry("q", budget), old_name_entry]),
    history_of("q", [renamed_entry("p", budget), old_name_entry]),
  ])

  expect Budgets.from_json(source) fails :breaks_rules("p", 0)
}

test "a rename still loads after its old name has come back, with another budget" {
  var budgets = start_with_rename()
  _ = budgets.evaluate("c", "b2", 1500)
  budgets.rename("c", "b", anns_renaming)
  budgets.rename("a", "z", anns_renaming)
  _ = budgets.evaluate("a", "b3", 500)

  loaded = reloaded(budgets)
  expect loaded == budgets and loaded.names() == ["a", "b", "c", "z"]
  expect loaded.names().map(name => loaded.budget(name)) == [510, 1530, 1530, 1020]
  expect loaded.names().filter(name => loaded.is_retired(name)) == ["c"]
}

test "the largest budget that a build can set loads after a rename" {
  var budgets = Budgets.new()
  _ = budgets.evaluate("x", "b1", 1 << 56, _ => :headroom(1 << 56))
  budgets.rename("x", "y", anns_renaming)
  expect reloaded(budgets).budget("y") == 1 << 57
}

test "a budget that's larger than any size survives a rename, saving and loading" {
  var budgets = Budgets.new()
  _ = budgets.evaluate("a", "b1", Size.largest(), _ => :headroom(Size.largest()))
  budgets.rename("a", "", anns_renaming)
  expect reloaded(budgets).budget("") == 2 * Size.largest()
}

// The start, as it was saved before there were renames.
const earlier_file = [
  `{"old_entries":{},"histories":{`,
  `"a":[{"evaluated":{"build":"b1","size":1000,"advice":{"headroom":20},`,
  `"verdict":"started","new_budget":1020}}],`,
  `"b":[{"evaluated":{"build":"b1","size":2000,"advice":{"headroom":40},`,
  `"verdict":"started","new_budget":2040}}]}}`,
].join("")

test "an earlier file can have renames, which survive saving and loading, but can't be repeated" {
  source = each(earlier_file, as_old_file(earlier_file))
  var budgets = Budgets.from_json(source)
  for (old_name, new_name) in [("b", "c"), ("c", "d")] {
    budgets.rename(old_name, new_name, anns_renaming)
    budgets = reloaded(budgets)
  }

  expect budgets.names() == ["a", "b", "c", "d"]
  expect budgets.names().filter(name => budgets.is_retired(name)) == ["b", "c"]
  renamed = Renamed { person: "Ann", reason: "New bundler", old_name: "c", budget: 2040 }
  evaluation = budgets.evaluate("d", "b2", 2000, review => {
    expect review.history == [:renamed(renamed)] and review.recent_sizes(9).is_empty()
    review.percent_headroom(2)
  })

  expect evaluation.verdict == :held and evaluation.new_budget == 2040

  repeated = with_entries_added(budgets.to_json(), [renamed_entry("c", 2040)])
  expect Budgets.from_json(repeated) fails :breaks_rules("d", 2)
}
