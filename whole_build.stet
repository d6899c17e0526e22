// Judges all of a build's sizes together, so that a build that fails moves no budget.

import ./component { Component, SetAside }
import ./report { Report, ReportLine }
import ./rules { Advice }

// A component's size, and what the policy said about it.
pub data Measurement { size: Size, advice: Advice }

pub fn judge(
  edit components: Map<Text, Component>,
  build: Str,
  measured: Map<Text, Measurement>,
) -> Report {
  missing = missing_lines(components, measured)
  passed = missing.is_empty()
    and not measured.any((name, measurement) => exceeds(components, name, measurement))

  var lines = List<ReportLine>()
  for name, measurement in measured {
    if passed or exceeds(components, name, measurement) {
      lines.push(evaluate(edit components, name, build, measurement))
    } else {
      lines.push(set_aside(edit components, name, build, measurement))
    }
  }

  exceeded = lines.filter(line => line.outcome == :judged(:exceeded))
  rest = lines.filter(line => line.outcome != :judged(:exceeded))
  Report { build, passed, lines: exceeded + missing + rest }
}

fn missing_lines(
  components: Map<Text, Component>,
  measured: Map<Text, Measurement>,
) -> List<ReportLine> {
  components.filter_map((name, found) => {
    if found.is_retired or measured.has(name) { return none }
    ReportLine {
      name,
      outcome: :missing,
      size: none,
      advice: none,
      old_budget: found.budget,
      new_budget: found.budget,
    }
  })
}

fn exceeds(components: Map<Text, Component>, name: Str, measurement: Measurement) -> Bool {
  components.get(name) is some(found) and found.would_exceed(measurement.size, measurement.advice)
}

fn evaluate(
  edit components: Map<Text, Component>,
  name: Str,
  build: Str,
  measurement: Measurement,
) -> ReportLine {
  Measurement { size, advice } = measurement
  edit found = components.get_or_insert(name, Component.new())
  evaluation = found.evaluate(build, size, advice)
  ReportLine {
    name,
    outcome: :judged(evaluation.verdict),
    size,
    advice,
    old_budget: evaluation.old_budget,
    new_budget: evaluation.new_budget,
  }
}

// An unknown name stays unknown, or it would be missing from later builds.
fn set_aside(
  edit components: Map<Text, Component>,
  name: Str,
  build: Str,
  measurement: Measurement,
) -> ReportLine {
  Measurement { size, advice } = measurement
  if edit components.get(name) is some(found) { found.set_aside(SetAside { build, size, advice }) }
  budget = components.get(name)?.budget
  ReportLine { name, outcome: :set_aside, size, advice, old_budget: budget, new_budget: budget }
}
