// Size budgets that tighten when a component shrinks, and only rise by a recorded exception.

pub module

must be proved
must not panic

import ./rules

pub type Budget = rules.Budget
pub type Verdict = rules.Verdict
