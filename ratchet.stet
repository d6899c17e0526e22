// Size budgets that tighten when a component shrinks, and only rise by a recorded exception.

pub module

must be proved
must not panic

import ./component { Component }
import ./rules

pub type Budget = rules.Budget
pub type Verdict = rules.Verdict
pub type Entry = component.Entry
pub type Evaluation = component.Evaluation

// Every component's budget and history.
pub type Budgets { components: Map<Text, Component> }
  // The earlier history is always a prefix of the later one.
  claim every pub method {
    every name: Text { is_prefix((old self).history(name), @history(name)) }
  }

pub fn Budgets.new() -> Budgets {
  claim every name: Text {
    result.budget(name) is none and result.history(name).is_empty()
  }

  Budgets { components: Map() }
}

// The components that have a budget, in the order of their first builds.
pub fn Budgets.names(self) -> List<Text> { @components.keys() }

// Returns none if the component has never been built.
pub fn Budgets.budget(self, name: Str) -> Budget? { (try @components.get(name)).budget }

// All that has happened to a component, oldest first.
pub fn Budgets.history(self, name: Str) -> [Entry] {
  from self

  found = @components.get(name) else return []
  found.history
}

// Judges one component's size in a build, moves its budget, and adds the result to its history.
pub fn Budgets.evaluate(edit self, name: Str, build: Str, size: Size) -> Evaluation {
  spec before = (old self).budget(name)

  // The result, the history and the budget all tell the same story.
  claim result.build == build and result.size == size
  claim result.old_budget == before and @budget(name) == result.new_budget
  claim @history(name) == (old self).history(name) + [:evaluated(result)]

  claim if before is some(budget) and size <= budget { result.new_budget <= budget }
  claim if before is some(budget) and size > budget { result.new_budget >= budget }
  claim result.passed() == (size <= result.new_budget)
  claim changes_only(name, old self, self)

  edit found = @components.get_or_insert(name, Component.new())
  found.evaluate(build, size, percent_of(size, default_headroom_percent))
}

const default_headroom_percent = 2

// A headroom that's a share of the size, rounded up.
pub fn percent_of(size: Size, percent: Percent) -> Size { (size * percent).ceil_div(100) }

pub type Percent = Int where 0 <= it <= 100

spec fn is_prefix(earlier: [Entry], later: [Entry]) -> Bool {
  earlier.size <= later.size and later[..earlier.size] == earlier
}

spec fn changes_only(name: Str, before: Budgets, after: Budgets) -> Bool {
  every other: Text {
    other == name or identical(after.components.get(other), before.components.get(other))
  }
}
