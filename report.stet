// What a whole build did, for tooling to read and for the build's log.

import ./rules { Advice, Budget, Verdict }

// Its lines are those that exceeded, then the missing, then the rest. The missing are in the order
// of `names()`, and the others are in the order that their sizes were given.
pub data Report { build: Text, passed: Bool, lines: List<ReportLine> }

pub data ReportLine {
  name: Text,
  outcome: Outcome,
  size: Size?,  // This and the advice are none for a missing component.
  advice: Advice?,
  old_budget: Budget?,  // This is none for a name that had no budget.
  new_budget: Budget?,  // This is none if such a name was set aside.
}

// What became of one component in a whole build.
pub type Outcome =
  | judged(Verdict)  // Just as if it had been judged alone.
  | set_aside        // It would have passed, but the build failed.
  | missing          // It has a budget and isn't retired, but wasn't measured.

Report is Shown {
  // The text for a build's log: a heading, and a line for each component. It has no final newline.
  fn text(self) -> Text {
    claim result.bytes.count(byte => byte == '\n') == @lines.size and not result.bytes.has('\r')

    heading = "{@build}: {if @passed { "passed" } else { "failed" }}"
    var text = on_one_line(heading)
    for at, line in @lines {
      invariant text.bytes.count(byte => byte == '\n') == at and not text.bytes.has('\r')

      text.add("\n{on_one_line(line.text())}")
    }

    text
  }
}

// A line break in a label, a name or a reason could otherwise pass for a line of the report.
fn on_one_line(text: Str) -> Text {
  claim not result.bytes.has('\n') and not result.bytes.has('\r')

  text.replace("\n", `\n`).replace("\r", `\r`)
}

fn ReportLine.text(self) -> Text {
  var text = "{@name}: {@outcome.text()}"
  size = @size else return text
  text.add(", size {size}, {@budget_text()}")
  if @outcome == :judged(:exceeded) and @new_budget is some(budget) {
    text.add(", {size - budget} over")
  }

  if @advice is some(:suspicious(why)) { text.add(" ({why})") }
  text
}

fn ReportLine.budget_text(self) -> Text {
  now = @new_budget else return "no budget"
  if @old_budget is some(was) and was != now { "budget {was} -> {now}" } else { "budget {now}" }
}

fn Outcome.text(self) -> Text {
  match self {
    :judged(verdict) => verdict.name
    :set_aside => "set aside"
    :missing => "missing"
  }
}
