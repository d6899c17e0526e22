// Size budgets that tighten when a component shrinks, and only rise by a recorded exception.

pub module

must be proved
must not panic

import ./component { Component }
import ./policy as policies
import ./rules

pub type Advice = rules.Advice
pub type Budget = rules.Budget
pub type Verdict = rules.Verdict
pub type Entry = component.Entry
pub type Evaluation = component.Evaluation
pub type Percent = policies.Percent
pub type Review = policies.Review

// Every component's budget and history.
pub type Budgets { components: Map<Text, Component> }
  // The earlier history is always a prefix of the later one.
  claim every pub method {
    every name: Text { is_prefix((old self).history(name), @history(name)) }
  }

pub fn Budgets.new() -> Budgets {
  claim every name: Text {
    result.budget(name) is none and result.history(name).is_empty()
  }

  Budgets { components: Map() }
}

// The components that have a budget, in the order of their first builds.
pub fn Budgets.names(self) -> List<Text> { @components.keys() }

// Returns none if the component has never been built.
pub fn Budgets.budget(self, name: Str) -> Budget? { (try @components.get(name)).budget }

// All that has happened to a component, oldest first.
pub fn Budgets.history(self, name: Str) -> [Entry] {
  from self

  found = @components.get(name) else return []
  found.history
}

// Judges one component's size in a build, moves its budget, and adds the result to its history.
// The policy is asked once. If it fails, so does this call, and nothing changes.
pub fn Budgets.evaluate<E>(
  edit self,
  name: Str,
  build: Str,
  size: Size,
  policy: readonly fn(Review) -> Advice fails E = default_policy,
) -> Evaluation fails E {
  spec before = (old self).budget(name)

  claim if fails { identical(self, old self) }
  claim changes_only(name, old self, self)

  // The result, the history and the budget all tell the same story.
  claim if succeeds {
    result.build == build
      and result.size == size
      and result.old_budget == before
      and @budget(name) == result.new_budget
      and @history(name) == (old self).history(name) + [:evaluated(result)]
  }

  claim if succeeds { result.passed() == (size <= result.new_budget) }
  claim if succeeds and before is some(budget) {
    if size <= budget { result.new_budget <= budget } else { result.new_budget >= budget }
  }

  // Savings are kept, but never at the cost of the headroom, or on a size that's in doubt.
  claim if succeeds and before is some(budget) and size <= budget {
    match result.advice {
      :headroom(headroom) => result.new_budget == min(budget, size + headroom)
      :suspicious(_) => result.new_budget == budget
    }
  }

  advice = policy(Review { name, size, budget: @budget(name), history: @history(name) })
  edit found = @components.get_or_insert(name, Component.new())
  found.evaluate(build, size, advice)
}

// Leaves a headroom of 2%, and flags nothing.
pub fn default_policy(review: Review) -> Advice { review.percent_headroom(2) }

spec fn is_prefix(earlier: [Entry], later: [Entry]) -> Bool {
  earlier.size <= later.size and later[..earlier.size] == earlier
}

spec fn changes_only(name: Str, before: Budgets, after: Budgets) -> Bool {
  every other: Text {
    other == name or identical(after.components.get(other), before.components.get(other))
  }
}
