// What a whole build did, for tooling to read.

import ./rules { Advice, Budget, Verdict }

// Its lines are those that exceeded, then the missing, then the rest. The missing are in the order
// of their first builds, and the others are in the order that their sizes were given.
pub data Report { build: Text, passed: Bool, lines: List<ReportLine> }

pub data ReportLine {
  name: Text,
  outcome: Outcome,
  size: Size?,  // This and the advice are none for a missing component.
  advice: Advice?,
  old_budget: Budget?,  // This is none for a name that had never been built.
  new_budget: Budget?,  // This is none if such a name was set aside.
}

// What became of one component in a whole build.
pub type Outcome =
  | judged(Verdict)  // Just as if it had been judged alone.
  | set_aside        // It would have passed, but the build failed.
  | missing          // It has a budget and isn't retired, but wasn't measured.
