// Judges all of a build's sizes together, so that a build that fails moves no budget.

import ./component { Component, SetAside, ceiling, is_left_by }
import ./invariants { are_renames_backed, are_well_formed }
import ./report { Outcome, Report, ReportLine }
import ./rules { Advice }

// A component's size, and what the policy said about it.
pub data Measurement { size: Size, advice: Advice }

pub fn judge(
  edit components: Map<Text, Component>,
  build: Str,
  measured: Map<Text, Measurement>,
) -> Report {
  spec before = old components
  spec given = measured.keys()

  proved require are_well_formed(components)

  claim are_well_formed(components)
  claim if are_renames_backed(before) { are_renames_backed(components) } by {
    invariants.renames_stay_backed(before, components)
  }

  claim result.build == build
  claim result.passed
    == ((every name, found in before { found.is_retired or measured.has(name) })
      and every name, measurement in measured { measurement.size <= ceiling(before.get(name)) })

  claim every name, measurement in measured {
    was_measured(before.get(name), components.get(name), build, measurement, result.passed)
  }

  claim every name: Text {
    measured.has(name) or identical(components.get(name), before.get(name))
  }

  claim components.keys()
    == before.keys() + given.filter(name => result.passed and not before.has(name))

  // The report has a true line for each component that's measured or missing, in its proper place.
  claim every line in result.lines {
    is_true(line, before.get(line.name), components.get(line.name), measured.get(line.name))
  }

  claim names_of(result.lines)
    == given.filter(name => measured[name].size > ceiling(before.get(name)))
      + before.keys().filter(name => not before[name].is_retired and not measured.has(name))
      + given.filter(name => measured[name].size <= ceiling(before.get(name)))

  missing = missing_lines(components, measured)
  passed = missing.is_empty()
    and not measured.any((name, measurement) => exceeds(components, name, measurement))

  var exceeded = List<ReportLine>(), rest = List<ReportLine>()
  spec var count = 0
  for name, measurement in measured {
    invariant are_well_formed(components)
    invariant count + _rest.size() == measured.size
    invariant components.keys()
      == before.keys() + given[..count].filter(done => passed and not before.has(done))
    invariant names_of(exceeded)
      == given[..count].filter(done => measured[done].size > ceiling(before.get(done)))
    invariant names_of(rest)
      == given[..count].filter(done => measured[done].size <= ceiling(before.get(done)))
    invariant every made in exceeded + rest {
      measured.has(made.name)
        and not _rest.has(made.name)
        and is_true(made, before.get(made.name), components.get(made.name), measured.get(made.name))
    }

    invariant every other: Text {
      if measured.get(other) is some(done) and not _rest.has(other) {
        was_measured(before.get(other), components.get(other), build, done, passed)
      } else {
        identical(components.get(other), before.get(other))
      }
    }

    prove given[..count + 1] == given[..count] + [name]
    spec count += 1
    line = judge_one(edit components, name, build, measurement, passed)
    if line.outcome == :judged(:exceeded) { exceeded.push(line) } else { rest.push(line) }
  }

  // Without this step, the claim about the report's lines needs the prover's longer search.
  prove every line in missing {
    is_true(line, before.get(line.name), components.get(line.name), measured.get(line.name))
  }

  Report { build, passed, lines: exceeded + missing + rest }
}

fn missing_lines(
  components: Map<Text, Component>,
  measured: Map<Text, Measurement>,
) -> List<ReportLine> {
  claim names_of(result)
    == components.keys().filter(name => not components[name].is_retired and not measured.has(name))

  components.filter_map((name, found) => {
    if found.is_retired or measured.has(name) { return none }
    ReportLine {
      name,
      outcome: :missing,
      size: none,
      advice: none,
      old_budget: found.budget,
      new_budget: found.budget,
    }
  })
}

fn exceeds(components: Map<Text, Component>, name: Str, measurement: Measurement) -> Bool {
  components.get(name) is some(found) and found.would_exceed(measurement.size, measurement.advice)
}

// Deals with one size, once it's known whether the whole build passes.
fn judge_one(
  edit components: Map<Text, Component>,
  name: Str,
  build: Str,
  measurement: Measurement,
  passed: Bool,
) -> ReportLine {
  spec before = old components

  proved require are_well_formed(components)
  proved require not passed or measurement.size <= ceiling(components.get(name))

  claim are_well_formed(components)
  claim was_measured(before.get(name), components.get(name), build, measurement, passed)
  claim every other: Text {
    other == name or identical(components.get(other), before.get(other))
  }

  claim components.keys()
    == if passed and not before.has(name) { before.keys() + [name] } else { before.keys() }
  claim result.name == name and is_true(result, before.get(name), components.get(name), measurement)
  claim (result.outcome == :judged(:exceeded)) == (measurement.size > ceiling(before.get(name)))

  if passed or exceeds(components, name, measurement) {
    evaluate(edit components, name, build, measurement)
  } else {
    set_aside(edit components, name, build, measurement)
  }
}

fn evaluate(
  edit components: Map<Text, Component>,
  name: Str,
  build: Str,
  measurement: Measurement,
) -> ReportLine {
  Measurement { size, advice } = measurement
  edit found = components.get_or_insert(name, Component.new())
  evaluation = found.evaluate(build, size, advice)
  ReportLine {
    name,
    outcome: :judged(evaluation.verdict),
    size,
    advice,
    old_budget: evaluation.old_budget,
    new_budget: evaluation.new_budget,
  }
}

// An unknown name stays unknown, or it would be missing from later builds.
fn set_aside(
  edit components: Map<Text, Component>,
  name: Str,
  build: Str,
  measurement: Measurement,
) -> ReportLine {
  proved require are_well_formed(components) and not exceeds(components, name, measurement)

  Measurement { size, advice } = measurement
  if edit components.get(name) is some(found) { found.set_aside(SetAside { build, size, advice }) }
  budget = components.get(name)?.budget
  ReportLine { name, outcome: :set_aside, size, advice, old_budget: budget, new_budget: budget }
}

spec fn names_of(lines: [ReportLine]) -> [Text] { lines.map(line => line.name) }

// Whether a measured component has just the one new entry that's due, and what follows from it.
spec fn was_measured(
  before: Component?,
  after: Component?,
  build: Str,
  measurement: Measurement,
  passed: Bool,
) -> Bool {
  Measurement { size, advice } = measurement
  now = after else return before is none and not passed
  entry = now.history.last() else return false
  is_right_entry = if passed or size > ceiling(before) {
    decision = rules.decide(before?.budget, before?.exception?.limit, size, advice)
    entry is :evaluated(made)
      and made.build == build
      and made.size == size
      and made.advice == advice
      and made.verdict == decision.verdict
      and made.old_budget == before?.budget
      and made.new_budget == decision.budget
      and now.budget == decision.budget
      and is_left_by(made, before?.exception, now.exception)
  } else {
    entry is :set_aside(made)
      and made.build == build
      and made.size == size
      and made.advice == advice
  }

  was = before
    else return is_right_entry
      and passed
      and now.history.size == 1
      and now.old_entries == 0
      and not now.is_retired

  is_right_entry
    and now.history == was.history + [entry]
    and now.old_entries == was.old_entries
    and if passed {
      not now.is_retired
    } else {
      now.budget == was.budget
        and now.exception == was.exception
        and now.is_retired == was.is_retired
    }
}

// Whether a line gives its component's measurement, its budgets and the verdict of its new entry.
spec fn is_true(
  line: ReportLine,
  before: Component?,
  after: Component?,
  measurement: Measurement?,
) -> Bool {
  outcome: Outcome = if measurement is none {
    :missing
  } else if after is some(now) and now.history.last() is some(:evaluated(made)) {
    :judged(made.verdict)
  } else {
    :set_aside
  }

  line.outcome == outcome
    and line.size == measurement?.size
    and line.advice == measurement?.advice
    and line.old_budget == before?.budget
    and line.new_budget == after?.budget
}
