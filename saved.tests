import ./ratchet { Budgets, Exception, Renaming, Retirement, Withdrawal }
import ./tests/file_text {
  as_old_file, exception_entry, retired_entry, set_aside_entry, started_entry, web_file,
}
import ./tests/helpers { anns_retirement, reloaded }

// Files like this are in users' hands, so it has to go on loading, with or without `old_entries`.
const sample = [
  `{"old_entries":{},"histories":{"web":[`,
  `{"evaluated":{"build":"b1","size":100,"advice":{"headroom":2},`,
  `"verdict":"started","new_budget":102}},`,
  `{"evaluated":{"build":"b2","size":1,"advice":{"suspicious":"tiny"},`,
  `"verdict":"flagged","old_budget":102,"new_budget":102}},`,
  `{"exception_recorded":{"person":"Ann","reason":"maps","limit":200}},`,
  `{"evaluated":{"build":"b3","size":150,"advice":{"headroom":3},`,
  `"verdict":"raised","old_budget":102,"new_budget":153}},`,
  `{"exception_recorded":{"person":"Bo","reason":"fonts","limit":300}},`,
  `{"exception_withdrawn":{"person":"Cy","reason":"too high"}},`,
  `{"exception_recorded":{"person":"Cy","reason":"one font","limit":250}}`,
  `]}}`,
].join("")

const old_sample = as_old_file(sample)

test "the saved form has builds and exceptions, and gives back the budget and the open exception" {
  var budgets = Budgets.new()
  _ = budgets.evaluate("web", "b1", 100)
  _ = budgets.evaluate("web", "b2", 1, _ => :suspicious("tiny"))
  budgets.record_exception("web", Exception { person: "Ann", reason: "maps", limit: 200 })
  _ = budgets.evaluate("web", "b3", 150)
  budgets.record_exception("web", Exception { person: "Bo", reason: "fonts", limit: 300 })
  budgets.withdraw_exception("web", Withdrawal { person: "Cy", reason: "too high" })
  budgets.record_exception("web", Exception { person: "Cy", reason: "one font", limit: 250 })
  expect budgets.to_json() == json.pretty(sample)

  loaded = Budgets.from_json(each(sample, old_sample))
  expect loaded.history("web") == budgets.history("web")
  expect loaded.budget("web") == 153 and loaded.open_exception("web")?.limit == 250
}

test "any name, label and size reads back" (name: Text, build: Text, size: Size, headroom: Size) {
  var budgets = Budgets.new()
  _ = budgets.evaluate(name, build, size, _ => :headroom(headroom))
  expect reloaded(budgets).history(name) == budgets.history(name)
}

test "a long history reads back whole, with the savings at its end" {
  var budgets = Budgets.new()
  for build in 1..=2500 { _ = budgets.evaluate("web", "b{build}", 1000) }
  _ = budgets.evaluate("web", "cleanup", 500)

  var loaded = reloaded(budgets)
  expect loaded.history("web") == budgets.history("web") and loaded.budget("web") == 510
  expect not loaded.evaluate("web", "regrown", 1000).passed()
}

// The proof that a saved file always loads needs its text to have no half of a surrogate pair.
fn expect_reads_back(text: Str) {
  var budgets = Budgets.new()
  _ = budgets.evaluate(text, text, 100, _ => :suspicious(text))
  budgets.record_exception(text, Exception { person: "A{text}", reason: "{text}.", limit: 200 })
  budgets.withdraw_exception(text, Withdrawal { person: "{text}.", reason: "B{text}" })
  budgets.retire(text, Retirement { person: "C{text}", reason: "{text}!" })
  _ = budgets.evaluate("{text}2", text, 100)
  budgets.rename("{text}2", "{text}3", Renaming { person: "D{text}", reason: "{text}?" })
  expect not json.has_lone_surrogate(budgets.to_json())
  expect reloaded(budgets) == budgets
}

test "any text reads back, in every field" (text: Text) { expect_reads_back(text) }

test "every character reads back" {
  var text = ""
  for code in 0..=0x10ffff {
    if Char.of(u32(code)) is some(char) { text.push_char(char) }
  }

  var budgets = Budgets.new()
  _ = budgets.evaluate(text, "b1", 100)
  saved = budgets.to_json()
  expect not json.has_lone_surrogate(saved)
  expect Budgets.from_json(saved) == budgets
}

test "text that looks like an escape or like JSON reads back" {
  parts = [`\ud83d`, `\ude00`, `\`, `"`, `{"a":[1, 2]}`, "\u{1f600}", "\u{feff}", "\u{0}", "\n"]
  for first in parts {
    for second in parts { expect_reads_back("{first}{second}") }
  }
}

test "an edit that breaks the rules is refused, at the entry that it spoils" {
  (before, after, index) = each(
    (`"new_budget":153`, `"new_budget":154`, 3),
    (`"limit":200`, `"limit":149`, 3),
    (`{"exception_recorded":{"person":"Ann","reason":"maps","limit":200}},`, "", 2),
    (`"reason":"maps"`, `"reason":""`, 2),
    (`"verdict":"flagged"`, `"verdict":"held"`, 1),
    (`{"exception_recorded":{"person":"Bo","reason":"fonts","limit":300}},`, "", 4),
  )

  source = each(sample, old_sample).replace(before, after)
  expect Budgets.from_json(source) fails LoadError.breaks_rules("web", index)
}

test "an old file's entries are still counted as old after more builds, and no others are" {
  var budgets = Budgets.from_json(old_sample)
  for name in ["web", "cli"] { _ = budgets.evaluate(name, "b4", 100) }
  saved = budgets.to_json()
  expect json.decode<Saved>(saved).old_entries == Map.of_pairs([("web", 7)])
  expect Budgets.from_json(saved) == budgets
}

test "a file can't have more old entries than entries" {
  source = sample.replace(`{},`, each(`{"web":8},`, `{"cli":1},`, `{"web":-1},`))
  expect Budgets.from_json(source) fails :malformed(_)
}

test "a damaged file is never taken for an empty one" {
  source = each("", `{}`, `{"histories":null}`, sample[..sample.size - 1])
  expect Budgets.from_json(source) fails :malformed(_)
}

test "a negative size, an unknown field or a second history for one name is refused" {
  (before, after) = each(
    (`"size":100`, `"size":-100`),
    (`"size":100`, `"size":100,"note":"hi"`),
    (`{"web":[`, `{"web":[],"web":[`),
  )

  expect Budgets.from_json(sample.replace(before, after)) fails :malformed(_)
}

test "there may be no components, but none may have an empty history" {
  expect Budgets.from_json(Budgets.new().to_json()).names().is_empty()
  expect Budgets.from_json(`{"histories":{"web":[]}}`) fails :empty_history("web")
}

test "a retirement is saved, and still closes the exception when it's loaded" {
  var budgets = Budgets.from_json(web_file([started_entry, exception_entry]))
  budgets.retire("web", anns_retirement)
  expect budgets.to_json() == json.pretty(web_file([started_entry, exception_entry, retired_entry]))

  loaded = reloaded(budgets)
  expect loaded == budgets and loaded.is_retired("web") and loaded.open_exception("web") is none
}

test "a retirement that the rules wouldn't have made is refused" {
  (source, index) = each(
    (web_file([retired_entry]), 0),
    (web_file([started_entry, retired_entry.replace("Ann", " ")]), 1),
    (web_file([started_entry, retired_entry.replace("Merged", "")]), 1),
    (web_file([started_entry, retired_entry, exception_entry, retired_entry]), 3),
    (as_old_file(web_file([started_entry, retired_entry])), 1),
    (web_file([started_entry, retired_entry]).replace(`{},`, `{"web":2},`), 1),
  )

  expect Budgets.from_json(source) fails LoadError.breaks_rules("web", index)
}

test "a set-aside entry loads and saves, and leaves the budget, exception and retirement alone" {
  source = web_file([
    started_entry,
    retired_entry,
    exception_entry,
    set_aside_entry(each(400, 1020, 1100)),
  ])
  budgets = Budgets.from_json(source)
  expect budgets.budget("web") == 1020 and budgets.open_exception("web")?.limit == 1100
  expect budgets.is_retired("web") and budgets.to_json() == json.pretty(source)
}

test "a set-aside entry that the rules wouldn't have made is refused" {
  (source, index) = each(
    (web_file([set_aside_entry(400)]), 0),
    (web_file([started_entry, set_aside_entry(1021)]), 1),
    (web_file([started_entry, exception_entry, set_aside_entry(1101)]), 2),
    (web_file([started_entry, exception_entry, retired_entry, set_aside_entry(1021)]), 3),
    (as_old_file(web_file([started_entry, set_aside_entry(400)])), 1),
    (web_file([started_entry, set_aside_entry(400)]).replace(`{},`, `{"web":2},`), 1),
  )

  expect Budgets.from_json(source) fails LoadError.breaks_rules("web", index)
}
