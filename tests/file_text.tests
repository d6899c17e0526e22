// The parts of a saved file, written out as text. Tests build earlier versions' files from these,
// so they must never come from `to_json`, or a change to the format would change both sides.

// A component's first build, which leaves a budget of 1,020.
pub const started_entry = `{"evaluated":{"build":"b1","size":1000,"advice":{"headroom":20},`
  + `"verdict":"started","new_budget":1020}}`

pub const exception_entry = `{"exception_recorded":{"person":"Ann","reason":"Maps","limit":1100}}`

pub const tightened_entry = `{"evaluated":{"build":"b2","size":400,"advice":{"headroom":8},`
  + `"verdict":"tightened","old_budget":1020,"new_budget":408}}`

pub const retired_entry = `{"retired":{"person":"Ann","reason":"Merged"}}`

pub fn set_aside_entry(size: Size) -> Text {
  `{"set_aside":{"build":"b2","size":` + "{size}" + `,"advice":{"headroom":8}}}`
}

pub fn history_of(name: Str, entries: [Str]) -> Text { "\"{name}\":[{entries.join(",")}]" }

pub fn file_of(histories: [Str]) -> Text {
  `{"old_entries":{},"histories":{` + histories.join(",") + "}}"
}

// A file whose only component is web.
pub fn web_file(entries: [Str]) -> Text { file_of([history_of("web", entries)]) }

// The same histories, as they were saved before tightenings lowered limits.
pub fn as_old_file(file: Str) -> Text {
  `{` + (file.strip_prefix(`{"old_entries":{},`) else panic("the file wasn't written out as text"))
}

// Adds entries to a file's last history. The histories are the file's last field, so its last `]`
// is the one that ends that history, whatever the names and labels contain.
pub fn with_entries_added(file: Str, entries: [Str]) -> Text {
  (before, after) = file.cut_last(']')
  "{before},{entries.join(",")}]{after else panic("the file has no history")}"
}
