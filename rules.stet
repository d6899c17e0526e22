// The rule that moves a budget, on plain numbers.

// A size plus a headroom, which may be more than a Size holds.
pub type Budget = Int where it >= 0

// The largest size plus the largest headroom.
pub const largest_budget = 1 << 57

// A policy's answer about a build. It only proposes, and `decide` has the last word.
pub type Advice =
  | headroom(Size)    // How many bytes to leave free above the build's size.
  | suspicious(Text)  // Why this size shouldn't be trusted to tighten the budget.

// What became of a build.
pub type Verdict =
  | started    // It was the first under a name with no budget, and set one.
  | tightened  // It fit, and lowered the budget.
  | held       // It fit, and had no savings to keep.
  | flagged    // It fit, but the policy found it suspicious, so the budget stayed.
  | raised     // It was too large, but an exception allowed the budget to rise.
  | exceeded   // It was too large. This is the only verdict that fails a build.

pub data Decision { verdict: Verdict, budget: Budget }

// Decides a build's verdict and the budget that it leaves. A name has no budget until a build or a
// rename gives it one. `limit` is that of the open exception, if there is one.
//
// Saved histories are replayed through this, so a change to its answers would refuse old files.
pub fn decide(budget: Budget?, limit: Size?, size: Size, advice: Advice) -> Decision {
  // A suspicious build that has to set a budget gets just enough for itself.
  wanted = match advice {
    :headroom(headroom) => size + headroom
    :suspicious(_) => size
  }

  current = budget else return Decision { verdict: :started, budget: wanted }
  if size > current {
    if limit is some(highest) and size <= highest {
      return Decision { verdict: :raised, budget: min(wanted, highest) }
    }

    return Decision { verdict: :exceeded, budget: current }
  }

  if advice is :suspicious(_) { return Decision { verdict: :flagged, budget: current } }
  if wanted < current { return Decision { verdict: :tightened, budget: wanted } }
  Decision { verdict: :held, budget: current }
}
