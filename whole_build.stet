// Judges all of a build's sizes together, so that a build that fails moves no budget.

import ./component { Component, Entry, SetAside, allowance, ceiling, is_left_by }
import ./invariants { are_renames_backed, are_well_formed }
import ./report { Outcome, Report, ReportLine }
import ./rules { Advice }

// A component's size, and what the policy said about it.
pub data Measurement { size: Size, advice: Advice }

// Works out whether the build passes before anything changes, and then records each size.
pub fn judge(
  edit components: Map<Text, Component>,
  build: Str,
  measured: Map<Text, Measurement>,
) -> Report {
  spec before = old components
  spec given = measured.keys()

  proved require are_well_formed(components)

  claim are_well_formed(components)
  claim if are_renames_backed(before) { are_renames_backed(components) } by {
    invariants.renames_stay_backed(before, components)
  }

  claim result.build == build
  claim result.passed
    == ((every name, found in before { found.is_retired or measured.has(name) })
      and every name, measurement in measured { measurement.size <= ceiling(before.get(name)) })

  claim every name, measurement in measured {
    was_measured(before.get(name), components.get(name), build, measurement, result.passed)
  }

  claim every name: Text {
    measured.has(name) or identical(components.get(name), before.get(name))
  }

  claim components.keys()
    == before.keys() + given.filter(name => result.passed and not before.has(name))

  // Each component that's measured or missing has a line that describes it, in its proper place.
  claim every line in result.lines { describes_its_component(line, before, components, measured) }

  claim names_of(result.lines)
    == given.filter(name => is_too_large(name, before, measured))
      + before.keys().filter(name => not before[name].is_retired and not measured.has(name))
      + given.filter(name => not is_too_large(name, before, measured))

  missing = missing_lines(components, measured)
  passed = missing.is_empty()
    and not measured.any((name, measurement) => exceeds(components, name, measurement))

  (exceeded, rest) = judge_each(edit components, build, measured, passed)

  // Without this step, the claim about the report's lines needs the prover's longer search.
  prove every line in missing { describes_its_component(line, before, components, measured) }

  Report { build, passed, lines: exceeded + missing + rest }
}

fn missing_lines(
  components: Map<Text, Component>,
  measured: Map<Text, Measurement>,
) -> List<ReportLine> {
  claim names_of(result)
    == components.keys().filter(name => not components[name].is_retired and not measured.has(name))

  components.filter_map((name, found) => {
    if found.is_retired or measured.has(name) { return none }
    ReportLine {
      name,
      outcome: :missing,
      size: none,
      advice: none,
      old_budget: found.budget,
      new_budget: found.budget,
    }
  })
}

fn exceeds(components: Map<Text, Component>, name: Str, measurement: Measurement) -> Bool {
  components.get(name) is some(found) and found.would_exceed(measurement.size, measurement.advice)
}

// Deals with each size in turn. Returns the lines of those that exceeded, and those of the rest.
fn judge_each(
  edit components: Map<Text, Component>,
  build: Str,
  measured: Map<Text, Measurement>,
  passed: Bool,
) -> (List<ReportLine>, List<ReportLine>) {
  spec before = old components
  spec given = measured.keys()

  proved require are_well_formed(components)
  proved require not passed or every name in given { not is_too_large(name, components, measured) }

  claim are_well_formed(components)
  claim are_updated(given, before, components, build, measured, passed)
  claim are_reported(given, result.0, result.1, before, components, measured)

  var exceeded = List<ReportLine>(), rest = List<ReportLine>()
  spec var count = 0
  for name, measurement in measured {
    invariant are_well_formed(components) and count + _rest.size() == measured.size
    invariant are_updated(given[..count], before, components, build, measured, passed)
    invariant are_reported(given[..count], exceeded, rest, before, components, measured)

    line = judge_one(edit components, name, build, measurement, passed)
    if line.outcome == :judged(:exceeded) { exceeded.push(line) } else { rest.push(line) }

    prove given[..count + 1] == given[..count] + [name]
    spec count += 1
  }

  (exceeded, rest)
}

// Deals with one size, once it's known whether the whole build passes.
fn judge_one(
  edit components: Map<Text, Component>,
  name: Str,
  build: Str,
  measurement: Measurement,
  passed: Bool,
) -> ReportLine {
  spec before = old components

  proved require are_well_formed(components)
  proved require not passed or measurement.size <= ceiling(components.get(name))

  claim are_well_formed(components)
  claim was_measured(before.get(name), components.get(name), build, measurement, passed)
  claim every other: Text {
    other == name or identical(components.get(other), before.get(other))
  }

  claim components.keys()
    == if passed and not before.has(name) { before.keys() + [name] } else { before.keys() }
  claim result.name == name
    and describes(result, before.get(name), components.get(name), measurement)
  claim (result.outcome == :judged(:exceeded)) == (measurement.size > ceiling(before.get(name)))

  if passed or exceeds(components, name, measurement) {
    record_verdict(edit components, name, build, measurement)
  } else {
    set_aside(edit components, name, build, measurement)
  }
}

// Judges one size as if it were alone.
fn record_verdict(
  edit components: Map<Text, Component>,
  name: Str,
  build: Str,
  measurement: Measurement,
) -> ReportLine {
  Measurement { size, advice } = measurement
  edit found = components.get_or_insert(name, Component.new())
  evaluation = found.evaluate(build, size, advice)
  ReportLine {
    name,
    outcome: :judged(evaluation.verdict),
    size,
    advice,
    old_budget: evaluation.old_budget,
    new_budget: evaluation.new_budget,
  }
}

// An unknown name stays unknown, or it would be missing from later builds.
fn set_aside(
  edit components: Map<Text, Component>,
  name: Str,
  build: Str,
  measurement: Measurement,
) -> ReportLine {
  proved require are_well_formed(components) and not exceeds(components, name, measurement)

  Measurement { size, advice } = measurement
  if edit components.get(name) is some(found) { found.set_aside(SetAside { build, size, advice }) }
  budget = components.get(name)?.budget
  ReportLine { name, outcome: :set_aside, size, advice, old_budget: budget, new_budget: budget }
}

spec fn names_of(lines: [ReportLine]) -> [Text] { lines.map(line => line.name) }

// Whether each name that's done got what it's due, with the new ones added in order, and no other
// component was touched.
spec fn are_updated(
  done: [Text],
  before: Map<Text, Component>,
  after: Map<Text, Component>,
  build: Str,
  measured: Map<Text, Measurement>,
  passed: Bool,
) -> Bool {
  after.keys() == before.keys() + done.filter(name => passed and not before.has(name))
    and every name: Text {
      if measured.get(name) is some(measurement) and done.has(name) {
        was_measured(before.get(name), after.get(name), build, measurement, passed)
      } else {
        identical(after.get(name), before.get(name))
      }
    }
}

// Whether each name that's done has its line, in the right list and in order.
spec fn are_reported(
  done: [Text],
  exceeded: [ReportLine],
  rest: [ReportLine],
  before: Map<Text, Component>,
  after: Map<Text, Component>,
  measured: Map<Text, Measurement>,
) -> Bool {
  names_of(exceeded) == done.filter(name => is_too_large(name, before, measured))
    and names_of(rest) == done.filter(name => not is_too_large(name, before, measured))
    and every line in exceeded + rest {
      done.has(line.name) and describes_its_component(line, before, after, measured)
    }
}

spec fn is_too_large(
  name: Str,
  before: Map<Text, Component>,
  measured: Map<Text, Measurement>,
) -> Bool {
  measured.get(name) is some(measurement) and measurement.size > ceiling(before.get(name))
}

// Whether a whole build did just what's due to a component that it measured.
spec fn was_measured(
  before: Component?,
  after: Component?,
  build: Str,
  measurement: Measurement,
  passed: Bool,
) -> Bool {
  if passed {
    return after is some(now) and was_judged(before, now, build, measurement) and not now.is_retired
  }

  // A build that fails leaves a new name unknown, and only adds to a known one's history.
  was = before else return after is none
  now = after else return false
  if not differs_only_in_history(was, now) { return false }
  if measurement.size > ceiling(was) {
    was_judged(was, now, build, measurement)
  } else {
    was_set_aside(was, now, build, measurement)
  }
}

// Whether a component has the entry, the budget and the exception that judging it alone would give.
spec fn was_judged(
  before: Component?,
  now: Component,
  build: Str,
  measurement: Measurement,
) -> Bool {
  Measurement { size, advice } = measurement
  decision = rules.decide(before?.budget, before?.exception?.limit, size, advice)
  only_new_entry(before, now) is some(:evaluated(made))
    and made.build == build
    and made.size == size
    and made.advice == advice
    and made.verdict == decision.verdict
    and made.old_budget == before?.budget
    and made.new_budget == decision.budget
    and now.budget == decision.budget
    and is_left_by(made, before?.exception, now.exception)
}

spec fn was_set_aside(
  was: Component,
  now: Component,
  build: Str,
  measurement: Measurement,
) -> Bool {
  only_new_entry(was, now) is some(:set_aside(made))
    and made.build == build
    and made.size == measurement.size
    and made.advice == measurement.advice
}

// The entry that a component has gained, if that's the only change to its history and to its count
// of old entries.
spec fn only_new_entry(before: Component?, now: Component) -> Entry? {
  entry = try now.history.last()
  is_only_change = if before is some(was) {
    now.history == was.history + [entry] and now.old_entries == was.old_entries
  } else {
    now.history.size == 1 and now.old_entries == 0
  }

  if is_only_change { entry } else { none }
}

spec fn differs_only_in_history(was: Component, now: Component) -> Bool {
  now.budget == was.budget and now.exception == was.exception and now.is_retired == was.is_retired
}

spec fn describes_its_component(
  line: ReportLine,
  before: Map<Text, Component>,
  after: Map<Text, Component>,
  measured: Map<Text, Measurement>,
) -> Bool {
  describes(line, before.get(line.name), after.get(line.name), measured.get(line.name))
}

// Whether a line gives its component's measurement, its budgets and the verdict of its new entry.
spec fn describes(
  line: ReportLine,
  before: Component?,
  after: Component?,
  measurement: Measurement?,
) -> Bool {
  outcome: Outcome = if measurement is none {
    :missing
  } else if after is some(now) and now.history.last() is some(:evaluated(made)) {
    :judged(made.verdict)
  } else {
    :set_aside
  }

  line.outcome == outcome
    and line.size == measurement?.size
    and line.advice == measurement?.advice
    and line.old_budget == before?.budget
    and line.new_budget == after?.budget
}

// A size that's judged or set aside leaves an open exception as far above the budget as it was.
pub proof fn allowance_is_kept(
  before: Component?,
  after: Component?,
  build: Str,
  measurement: Measurement,
  passed: Bool,
) {
  require was_measured(before, after, build, measurement, passed)

  claim after?.exception is none or allowance(after) == allowance(before)
}
