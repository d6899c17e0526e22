// One component's budget, and the history that accounts for it. Only this module can change either.

import ./rules { Advice, Budget, Verdict }

// One build of a component, and what it did to the budget.
pub data Evaluation {
  build: Text,  // The caller's label for it, such as a commit.
  size: Size,
  advice: Advice,  // What the policy said.
  verdict: Verdict,
  old_budget: Budget?,  // This is none for the component's first build.
  new_budget: Budget,
}

pub fn Evaluation.passed(self) -> Bool { @verdict != :exceeded }

pub type Entry = evaluated(Evaluation)

pub type Component { pub readonly history: List<Entry> = [], pub readonly budget: Budget? = none }
  claim @budget == budget_after(@history)

pub fn Component.new() -> Component { Component {} }

pub fn Component.evaluate(edit self, build: Str, size: Size, take advice: Advice) -> Evaluation {
  decision = rules.decide(@budget, size, advice)
  evaluation = Evaluation {
    build,
    size,
    advice,
    verdict: decision.verdict,
    old_budget: @budget,
    new_budget: decision.budget,
  }

  @history.push(:evaluated(evaluation))
  @budget = decision.budget
  evaluation
}

// The budget that the latest build in a history left.
spec fn budget_after(history: [Entry]) -> Budget? {
  match try history.last() {
    :evaluated(evaluation) => evaluation.new_budget
  }
}
