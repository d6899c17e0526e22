// Judges all of a build's sizes together, so that a build that fails moves no budget.

import ./component { Component, SetAside }
import ./report { Report, ReportLine }
import ./rules { Advice }
import ./saved { are_all_built }

// A component's size, and what the policy said about it.
pub data Measurement { size: Size, advice: Advice }

pub fn judge(
  edit components: Map<Text, Component>,
  build: Str,
  measured: Map<Text, Measurement>,
) -> Report {
  proved require are_all_built(components)

  claim are_all_built(components)
  claim result.build == build
  claim result.passed
    == ((every name, found in old components { found.is_retired or measured.has(name) })
      and every name, measurement in measured {
        fits((old components).get(name), measurement.size)
      })

  claim every name, measurement in measured {
    was_measured(
      (old components).get(name),
      components.get(name),
      build,
      measurement,
      result.passed,
    )
  }

  claim every name: Text {
    measured.has(name) or identical(components.get(name), (old components).get(name))
  }

  claim if not result.passed { components.keys() == (old components).keys() }

  missing = missing_lines(components, measured)
  passed = missing.is_empty()
    and not measured.any((name, measurement) => exceeds(components, name, measurement))

  var lines = List<ReportLine>()
  for name, measurement in measured {
    invariant are_all_built(components)
    invariant passed or components.keys() == (old components).keys()
    invariant every other: Text {
      if measured.get(other) is some(done) and not _rest.has(other) {
        was_measured((old components).get(other), components.get(other), build, done, passed)
      } else {
        identical(components.get(other), (old components).get(other))
      }
    }

    if passed or exceeds(components, name, measurement) {
      lines.push(evaluate(edit components, name, build, measurement))
    } else {
      lines.push(set_aside(edit components, name, build, measurement))
    }
  }

  exceeded = lines.filter(line => line.outcome == :judged(:exceeded))
  rest = lines.filter(line => line.outcome != :judged(:exceeded))
  Report { build, passed, lines: exceeded + missing + rest }
}

fn missing_lines(
  components: Map<Text, Component>,
  measured: Map<Text, Measurement>,
) -> List<ReportLine> {
  components.filter_map((name, found) => {
    if found.is_retired or measured.has(name) { return none }
    ReportLine {
      name,
      outcome: :missing,
      size: none,
      advice: none,
      old_budget: found.budget,
      new_budget: found.budget,
    }
  })
}

fn exceeds(components: Map<Text, Component>, name: Str, measurement: Measurement) -> Bool {
  components.get(name) is some(found) and found.would_exceed(measurement.size, measurement.advice)
}

fn evaluate(
  edit components: Map<Text, Component>,
  name: Str,
  build: Str,
  measurement: Measurement,
) -> ReportLine {
  Measurement { size, advice } = measurement
  edit found = components.get_or_insert(name, Component.new())
  evaluation = found.evaluate(build, size, advice)
  ReportLine {
    name,
    outcome: :judged(evaluation.verdict),
    size,
    advice,
    old_budget: evaluation.old_budget,
    new_budget: evaluation.new_budget,
  }
}

// An unknown name stays unknown, or it would be missing from later builds.
fn set_aside(
  edit components: Map<Text, Component>,
  name: Str,
  build: Str,
  measurement: Measurement,
) -> ReportLine {
  proved require are_all_built(components) and not exceeds(components, name, measurement)

  Measurement { size, advice } = measurement
  if edit components.get(name) is some(found) { found.set_aside(SetAside { build, size, advice }) }
  budget = components.get(name)?.budget
  ReportLine { name, outcome: :set_aside, size, advice, old_budget: budget, new_budget: budget }
}

// Whether a size would pass if it were judged alone. This doesn't call `decide`.
pub spec fn fits(component: Component?, size: Size) -> Bool {
  found = component else return true
  budget = found.budget else return true
  size <= budget or found.exception is some(open) and size <= open.limit
}

// Whether a measured component has just the one new entry that's due, and what follows from it.
spec fn was_measured(
  before: Component?,
  after: Component?,
  build: Str,
  measurement: Measurement,
  passed: Bool,
) -> Bool {
  Measurement { size, advice } = measurement
  now = after else return before is none and not passed
  entry = now.history.last() else return false
  is_right_entry = if passed or not fits(before, size) {
    decision = rules.decide(before?.budget, before?.exception?.limit, size, advice)
    entry is :evaluated(made)
      and made.build == build
      and made.size == size
      and made.advice == advice
      and made.verdict == decision.verdict
      and made.old_budget == before?.budget
      and made.new_budget == decision.budget
      and now.budget == decision.budget
  } else {
    entry is :set_aside(made)
      and made.build == build
      and made.size == size
      and made.advice == advice
  }

  was = before
    else return is_right_entry
      and passed
      and now.history.size == 1
      and now.old_entries == 0
      and not now.is_retired

  is_right_entry
    and now.history == was.history + [entry]
    and now.old_entries == was.old_entries
    and if passed {
      not now.is_retired
    } else {
      now.budget == was.budget
        and now.exception == was.exception
        and now.is_retired == was.is_retired
    }
}
