// Saving and loading. A file has no budgets but those in its histories, and loading replays those,
// so it can't bring in a budget that the rules wouldn't have given.

import json { Json }
import ./component { Component, Entry, Renamed, Retirement, budget_after, is_lawful, may_follow }
import ./invariants { are_renames_backed, are_well_formed, has_no_rename_from, was_retired }
import ./rules { Budget, largest_budget }

data Saved {
  // Each component's count of old entries, unless it's 0. An old file, which was saved before
  // tightenings lowered limits, doesn't have this field, and all of its entries are old.
  old_entries: Map<Text, Size>?,
  histories: Map<Text, List<Entry>>,
}

Saved is Json { is_saved = true }

fn Saved.old_entries_of(self, name: Str) -> Size {
  counts = @old_entries else return @entries_of(name)
  counts.get(name) else 0
}

fn Saved.entries_of(self, name: Str) -> Size { @histories.get(name)?.size else 0 }

pub fn encode(components: Map<Text, Component>) -> Text {
  // `decode_strict` refuses half a surrogate pair. `pretty` never writes one, but it doesn't claim
  // that, so it's left to saved.tests.
  claim if not json.has_lone_surrogate(json.unmarked(result)) { holds(result, components) }

  var old_entries = Map<Text, Size>(), histories = Map<Text, List<Entry>>()
  for name, component in components {
    if component.old_entries > 0 { old_entries[name] = component.old_entries }
    histories[name] = component.history
  }

  saved = Saved { old_entries, histories }
  prove has_histories_of(saved, components)
  text = json.pretty(json.encode(saved))
  prove if not json.has_lone_surrogate(text) { json.means_strictly(text, saved) }
  text
}

// Why saved budgets weren't loaded.
pub type LoadError =
  | malformed(Text)  // It isn't what `to_json` writes. This says where.
  | empty_history(name: Text)
  | breaks_rules(name: Text, index: Size)  // The first entry that the rules wouldn't have made.

LoadError is Shown {
  fn text(self) -> Text {
    match self {
      :malformed(problem) => "the saved budgets are malformed: {problem}"
      :empty_history(name) => "{name} has no history"
      :breaks_rules(name, index) => "entry {index} of {name}'s history breaks the rules"
    }
  }
}

pub fn decode(source: [u8]) -> Map<Text, Component> fails LoadError {
  claim if succeeds {
    holds(source, result) and not json.has_lone_surrogate(json.unmarked(source))
  }

  claim if succeeds { are_well_formed(result) and are_renames_backed(result) }
  claim every written: Map<Text, Component> {
    if holds(source, written) and are_well_formed(written) and are_renames_backed(written) {
      succeeds and have_same_histories(result, written)
    }
  }

  // An exception that's open in an old file has the limit that its person gave.
  claim if succeeds and is_old_file(source) {
    every _, component in result {
      component.old_entries == component.history.size
        and if component.exception is some(open) {
          component.history.has(:exception_recorded(open))
        }
    }
  }

  // A field that was skipped here would be missing from the history after the next save.
  saved = json.decode_strict<Saved>(source) catch e { fail :malformed("{e}") }
  check_old_entries(saved)
  retirements = saved.retirements()
  var components = Map<Text, Component>()
  for name, history in saved.histories {
    invariant components.size + _rest.size() == saved.histories.size
    invariant components.keys() == saved.histories.keys()[..components.size]
    invariant every loaded, component in components {
      saved.histories.get(loaded) == component.history
        and saved.old_entries_of(loaded) == component.old_entries
    }

    components[name] = rebuild(name, history, saved.old_entries_of(name), retirements)
  }

  prove has_histories_of(saved, components)
  components
}

// With too high a count, entries that are still to come would be taken for old ones.
fn check_old_entries(saved: Saved) fails LoadError {
  claim succeeds == every name: Text { saved.old_entries_of(name) <= saved.entries_of(name) }

  counts = saved.old_entries else return
  for name, count in counts {
    if count > saved.entries_of(name) { fail :malformed("{name} has too many old entries") }
  }
}

fn rebuild(name: Str, history: [Entry], old_entries: Size, retirements: Retirements) -> Component
    fails LoadError {
  claim succeeds
    == (not history.is_empty()
      and is_lawful(history, old_entries)
      and has_no_rename_from(history, name)
      and every entry in history {
        if entry is :renamed(renamed) { is_backed(renamed, retirements) }
      })

  claim if succeeds {
    result.history == history and result.old_entries == old_entries
  }

  if history.is_empty() { fail :empty_history(name) }
  var component = Component.new(old_entries)
  for index, entry in history {
    if not replay(edit component, name, entry, retirements) { fail :breaks_rules(name, index) }
  }

  component
}

// Does again what a saved entry says was done, and returns whether that gives the same entry.
fn replay(edit component: Component, name: Str, entry: Entry, retirements: Retirements) -> Bool {
  claim never panics
  claim result
    == (may_follow(old component.history, component.old_entries, entry)
      and if entry is :renamed(renamed) {
        renamed.old_name != name and is_backed(renamed, retirements)
      })

  claim if result { component.history == old component.history + [entry] }

  match entry {
    :evaluated(saved) => return component.evaluate(saved.build, saved.size, saved.advice) == saved
    :exception_recorded(exception) => {
      component.record_exception(exception, allows_repeat: true) catch _ { return false }
    }
    :exception_withdrawn(withdrawal) => {
      component.withdraw_exception(withdrawal) catch _ { return false }
    }
    // No old file had these.
    :retired(_) | :set_aside(_) if component.is_next_entry_old() => return false
    :retired(retirement) => component.retire(retirement) catch _ { return false }
    :set_aside(aside) => {
      if not component.can_set_aside(aside) { return false }
      component.set_aside(aside)
    }
    :renamed(renamed) => return replay_rename(edit component, name, renamed, retirements)
  }

  true
}

// The same for a rename's entry. Each reason to refuse one is here.
fn replay_rename(
  edit component: Component,
  name: Str,
  renamed: Renamed,
  retirements: Retirements,
) -> Bool {
  // No old file had renames.
  if component.is_next_entry_old() { return false }

  // The budget has to be one that another name was retired with, by this person for this reason.
  if renamed.old_name == name or not is_backed(renamed, retirements) { return false }

  // Two names can back each other, so that doesn't show that a build could have set it.
  if renamed.budget > largest_budget { return false }

  // As in any rename, the person and the reason can't be blank. If this name already has a budget,
  // it has to be retired, and that budget can only rise as far as its open exception allows.
  component.take_over(renamed) catch _ { return false }
  true
}

// Who retired a component and why, and the budget that it had then.
data RetiredWith { person: Text, reason: Text, budget: Budget }

// Each name's retirements. They're gathered once, since searching the old name's history for each
// rename would take quadratic time.
type Retirements = Map<Text, Set<RetiredWith>>

fn is_backed(renamed: Renamed, retirements: Retirements) -> Bool {
  Renamed { person, reason, old_name, budget } = renamed
  retirements.get(old_name) is some(made) and made.has(RetiredWith { person, reason, budget })
}

fn Saved.retirements(self) -> Retirements {
  claim every renamed: Renamed {
    is_backed(renamed, result)
      == (@histories.get(renamed.old_name) is some(history)
        and was_retired(history, renamed.person, renamed.reason, renamed.budget))
  }

  var retirements = Retirements()
  for name, history in @histories {
    invariant every done: Text {
      retirements.has(done) == (@histories.has(done) and not _rest.has(done))
    }

    invariant every done, found in retirements {
      every made: RetiredWith {
        found.has(made) == was_retired(@histories[done], made.person, made.reason, made.budget)
      }
    }

    retirements[name] = retirements_in(history)
  }

  retirements
}

// The retirements in a saved history, which needn't have been replayed yet.
fn retirements_in(history: [Entry]) -> Set<RetiredWith> {
  claim never panics
  claim every made: RetiredWith {
    result.has(made) == was_retired(history, made.person, made.reason, made.budget)
  }

  var retirements = Set<RetiredWith>(), budget: Budget? = none
  for at, entry in history {
    invariant budget == budget_after(history[..at])

    match entry {
      :evaluated(evaluation) => budget = evaluation.new_budget
      :renamed(renamed) => budget = renamed.budget
      :retired(Retirement { person, reason }) => if budget is some(kept) {
        retirements.add(RetiredWith { person, reason, budget: kept })
      }
      :exception_recorded(_) | :exception_withdrawn(_) | :set_aside(_) => {}
    }
  }

  retirements
}

// Whether a text has the whole history of each of these components, in order, and of no others,
// and says which of their entries are old.
pub spec fn holds(source: [u8], components: Map<Text, Component>) -> Bool {
  is_utf8(json.unmarked(source)) and any saved: Saved {
    json.means_strictly(json.unmarked(source), saved) and has_histories_of(saved, components)
  }
}

spec fn is_old_file(source: [u8]) -> Bool {
  is_utf8(json.unmarked(source)) and any saved: Saved {
    json.means_strictly(json.unmarked(source), saved) and saved.old_entries is none
  }
}

spec fn has_histories_of(saved: Saved, components: Map<Text, Component>) -> Bool {
  saved.histories.keys() == components.keys()
    and (every name, component in components { saved.histories.get(name) == component.history })
    and every name: Text {
      saved.old_entries_of(name) == (components.get(name)?.old_entries else 0)
    }
}

spec fn have_same_histories(a: Map<Text, Component>, b: Map<Text, Component>) -> Bool {
  a.keys() == b.keys() and every name: Text {
    a.get(name)?.history == b.get(name)?.history
      and a.get(name)?.old_entries == b.get(name)?.old_entries
  }
}
