// The saved form of the budgets. It has only the histories, and reading it replays them, so a file
// can't bring in a budget that the rules wouldn't have given.

import json { Json }
import ./component { Component, Entry, is_lawful }

data Saved { histories: Map<Text, List<Entry>> }
Saved is Json { is_saved = true }

// Why saved budgets weren't loaded.
pub type LoadError =
  | malformed(Text)  // It isn't what `to_json` writes. This says where.
  | empty_history(name: Text)
  | breaks_rules(name: Text, index: Size)  // The first entry that the rules wouldn't have made.

LoadError is Shown {
  fn text(self) -> Text {
    match self {
      :malformed(problem) => "the saved budgets are malformed: {problem}"
      :empty_history(name) => "{name} has no history"
      :breaks_rules(name, index) => "entry {index} of {name}'s history breaks the rules"
    }
  }
}

pub fn encode(components: Map<Text, Component>) -> Text {
  var histories = Map<Text, List<Entry>>()
  for name, component in components { histories[name] = component.history }
  json.pretty(json.encode(Saved { histories }))
}

pub fn decode(source: [u8]) -> Map<Text, Component> fails LoadError {
  // A field that was skipped here would be missing from the history after the next save.
  saved = json.decode_strict<Saved>(source) catch e { fail :malformed("{e}") }
  var components = Map<Text, Component>()
  for name, history in saved.histories { components[name] = rebuild(name, history) }
  components
}

fn rebuild(name: Str, history: [Entry]) -> Component fails LoadError {
  claim succeeds == (not history.is_empty() and is_lawful(history))
  claim if succeeds { result.history == history }

  if history.is_empty() { fail :empty_history(name) }
  var component = Component.new()
  for index, entry in history {
    if not component.replay(entry) { fail :breaks_rules(name, index) }
  }

  component
}
