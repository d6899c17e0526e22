// What's true of the components in every Budgets, beyond what each Component claims of itself.
// Every call keeps these true, and loading refuses a file that breaks them.

import ./component { Component, Entry, budget_after }

// Whether each component has a history, is past its old entries, and was never renamed to itself.
pub spec fn are_well_formed(components: Map<Text, Component>) -> Bool {
  every name, component in components {
    has_history(component)
      and is_past_old_entries(component)
      and has_no_rename_from(component.history, name)
  }
}

// A name is only known once a build or a rename has given it a budget.
spec fn has_history(component: Component) -> Bool { not component.history.is_empty() }

// Otherwise its next entry would be taken for an old one.
spec fn is_past_old_entries(component: Component) -> Bool {
  component.old_entries <= component.history.size
}

pub spec fn has_no_rename_from(history: [Entry], name: Str) -> Bool {
  every entry in history {
    if entry is :renamed(renamed) { renamed.old_name != name }
  }
}

// Whether every budget that a rename gave is one that its old name was retired with, by the same
// person and for the same reason.
pub spec fn are_renames_backed(components: Map<Text, Component>) -> Bool {
  opaque

  every _, component in components {
    every entry in component.history {
      if entry is :renamed(renamed) {
        components.get(renamed.old_name) is some(source)
          and was_retired(source.history, renamed.person, renamed.reason, renamed.budget)
      }
    }
  }
}

// Whether this person retired a component, for this reason, when it had this budget.
pub spec fn was_retired(history: [Entry], person: Str, reason: Str, budget: Int) -> Bool {
  any at in 0..history.size {
    history[at] is :retired(made)
      and made.person == person
      and made.reason == reason
      and budget_after(history[..at]) == budget
  }
}

// Adding to histories takes no retirement away, so only a new rename's entry needs checking.
pub proof fn renames_stay_backed(before: Map<Text, Component>, after: Map<Text, Component>) {
  require are_renames_backed(before)
  require every name: Text { adds_no_rename(before.get(name), after.get(name)) }

  claim are_renames_backed(after)
}

spec fn adds_no_rename(before: Component?, after: Component?) -> Bool {
  now = after else return before is none
  was = before else return every entry in now.history { entry is not :renamed(_) }
  was.history.size <= now.history.size
    and now.history[..was.history.size] == was.history
    and every at in was.history.size..now.history.size { now.history[at] is not :renamed(_) }
}
