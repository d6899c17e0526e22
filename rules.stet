// The rule that moves a budget, on plain numbers.

// A size plus a headroom, which may be more than a Size holds.
pub type Budget = Int where it >= 0

// What became of a build.
pub type Verdict =
  | started    // It was the component's first, and set its budget.
  | tightened  // It fit, and lowered the budget.
  | held       // It fit, and had no savings to keep.
  | exceeded   // It was too large. This is the only verdict that fails a build.

pub data Decision { verdict: Verdict, budget: Budget }

// Decides a build's verdict and the budget that it leaves. A new component has no budget.
pub fn decide(budget: Budget?, size: Size, headroom: Size) -> Decision {
  claim if budget is some(before) { result.budget <= before }
  claim if budget is some(before) and size > before { result.budget == before }
  claim (result.verdict != :exceeded) == (size <= result.budget)

  wanted = size + headroom
  current = budget else return Decision { verdict: :started, budget: wanted }
  if size > current { return Decision { verdict: :exceeded, budget: current } }
  if wanted < current { return Decision { verdict: :tightened, budget: wanted } }
  Decision { verdict: :held, budget: current }
}
