// Laws about several calls. This file is only here for its proofs, and users can't import it.

import json
import ./ratchet { Advice, Budgets, LoadError, Renaming, Report, Retirement, Review }

// A build of any component, with anything that a policy might say about it. If there's no advice,
// the policy fails. It may start by loading what the build before it saved.
pub data Build { name: Text, label: Text, size: Size, advice: Advice?, reloads: Bool }

data PolicyFailed {}

fn Build.advise(self) -> Advice { @advice else fail PolicyFailed {} }

// However many builds come, and whatever their policies say, a component can't creep upward:
// nothing larger than its budget or its open exception's limit gets through until a person acts.
pub fn largest_that_passes(edit budgets: Budgets, name: Str, builds: [Build]) -> Size {
  require budgets.budget(name) is not none

  // Only loading can end a run early, and `reloaded` says when.
  claim if not builds.any(build => build.reloads) { succeeds }
  claim if succeeds { result <= (old budgets).ceiling(name) }
  claim budgets.ceiling(name) <= (old budgets).ceiling(name)
  claim budgets.budget(name) is not none

  // Nor does a build go unrecorded.
  claim if succeeds {
    budgets.history(name).size == (old budgets).history(name).size + judged(builds, name)
  }

  var largest: Size = 0
  for at, build in builds {
    invariant budgets.history(name).size
      == (old budgets).history(name).size + judged(builds[..at], name)
    invariant budgets.budget(name) is not none
    invariant budgets.ceiling(name) <= (old budgets).ceiling(name)

    if build.reloads { budgets = reloaded(budgets) }
    evaluation = budgets.evaluate(
      build.name,
      build.label,
      build.size,
      _ => build.advise(),
    ) catch _ {
      continue
    }

    if build.name == name and evaluation.passed() { largest = max(largest, build.size) }
  }

  largest
}

spec fn judged(builds: [Build], name: Str) -> Int {
  builds.count(build => build.name == name and build.advice is not none)
}

// Savings are never handed back: all that a budget rises in a run adds up to no more than the bytes
// that its exception allowed when the run began, whatever savings, saves and loads come between.
pub fn total_rise(edit budgets: Budgets, name: Str, builds: [Build]) -> Int {
  require budgets.budget(name) is not none

  claim if not builds.any(build => build.reloads) { succeeds }
  claim if succeeds { result <= (old budgets).allowance(name) }

  var total = 0
  for build in builds {
    invariant budgets.budget(name) is not none
    invariant 0 <= total and total + budgets.allowance(name) <= (old budgets).allowance(name)

    before = budgets.budget(name) else 0
    if build.reloads { budgets = reloaded(budgets) }
    _ = budgets.evaluate(build.name, build.label, build.size, _ => build.advise()) catch _ {}
    total += max((budgets.budget(name) else 0) - before, 0)
  }

  total
}

// Retiring is no way around a budget. Whatever builds follow, and even if an exception was open
// beforehand, a component comes back with no more than the budget that it had.
pub fn retire_and_build(
  edit budgets: Budgets,
  name: Str,
  retirement: Retirement,
  builds: [Build],
) -> Size {
  claim if succeeds {
    (old budgets).budget(name) is some(was)
      and budgets.budget(name) is some(now)
      and now <= was
      and result <= was
  }

  budgets.retire(name, retirement)
  largest_that_passes(edit budgets, name, builds)
}

// Nor is renaming. Whatever builds follow, and whichever name had an exception open, nothing larger
// than the old name's budget gets through under the new one. If that was retired, its budget ends
// up no higher than a build could have raised it.
pub fn rename_and_build(
  edit budgets: Budgets,
  old_name: Str,
  new_name: Str,
  renaming: Renaming,
  builds: [Build],
) -> Size {
  claim if succeeds {
    (old budgets).budget(old_name) is some(was)
      and budgets.budget(new_name) is some(now)
      and now <= was
      and result <= was
  }

  claim if succeeds and (old budgets).budget(new_name) is not none {
    budgets.ceiling(new_name) <= (old budgets).ceiling(new_name)
  }

  budgets.rename(old_name, new_name, renaming)
  largest_that_passes(edit budgets, new_name, builds)
}

// Running a build twice in a row never changes whether it passes, even under another policy.
pub fn rerun_agrees(edit budgets: Budgets, name: Str, size: Size, advice: [Advice; 2]) -> Bool {
  claim result

  first = budgets.evaluate(name, "", size, _ => advice[0])
  second = budgets.evaluate(name, "", size, _ => advice[1])
  second.passed() == first.passed()
}

// A policy is shown its own component's whole history, and its answer is the one that's used. This
// one gives its advice only if the review is right in every part, and fails if it isn't.
pub fn policy_is_heard(
  edit budgets: Budgets,
  name: Str,
  build: Str,
  size: Size,
  advice: Advice,
) -> Bool {
  claim succeeds and result

  before = copy budgets
  evaluation = budgets.evaluate(name, build, size, review => {
    if review.name != name or review.size != size { fail PolicyFailed {} }
    if review.budget != before.budget(name) { fail PolicyFailed {} }
    if review.history != before.history(name) { fail PolicyFailed {} }
    advice
  })

  evaluation.advice == advice
}

// A policy is asked exactly once, whatever the verdict is, and even if it fails.
pub fn ask_once(edit budgets: Budgets, build: Build) {
  claim Build.advise.calls.size == 1

  _ = budgets.evaluate(build.name, build.label, build.size, _ => build.advise())
}

// The same goes for a whole build. The policy is asked about each size in order, even if the build
// is bound to fail, and is shown the component as it was before the build. Its answers are the ones
// that are used. This policy may give any answer, and fails for a name that it has none for.
pub fn ask_about_each(
  edit budgets: Budgets,
  label: Str,
  sizes: Map<Text, Size>,
  answers: Map<Text, Advice>,
) -> Report {
  claim succeeds == every name, _ in sizes { answers.has(name) }
  claim if succeeds {
    every line in result.lines { line.size is none or line.advice == answers.get(line.name) }
  }

  claim if succeeds { answer.calls.size == sizes.size }
  claim before answer(_, review) {
    answer.calls.size < sizes.size
      and review.name == sizes.keys()[answer.calls.size]
      and sizes.get(review.name) == review.size
      and review.budget == (old budgets).budget(review.name)
      and review.history == (old budgets).history(review.name)
  }

  budgets.evaluate_build(label, sizes, review => answer(answers, review))
}

fn answer(answers: Map<Text, Advice>, review: Review) -> Advice {
  answers.get(review.name) else fail PolicyFailed {}
}

// A caller who passes no policy gets a headroom of 2%, rounded up, and no flag.
pub fn default_advice(edit budgets: Budgets, name: Str, build: Str, size: Size) -> Advice {
  claim result is :headroom(bytes) and 0 <= bytes * 50 - size < 50

  budgets.evaluate(name, build, size).advice
}

pub fn default_report(edit budgets: Budgets, label: Str, sizes: Map<Text, Size>) -> Report {
  claim every line in result.lines {
    if line.size is some(size) {
      line.advice is some(:headroom(bytes)) and 0 <= bytes * 50 - size < 50
    }
  }

  budgets.evaluate_build(label, sizes)
}

// Saving and loading loses nothing, however many components and entries there are.
pub fn reloaded(budgets: Budgets) -> Budgets fails LoadError {
  claim if succeeds { result.names() == budgets.names() }
  claim if succeeds {
    every name: Text {
      result.history(name) == budgets.history(name)
        and result.budget(name) == budgets.budget(name)
        and result.open_exception(name) == budgets.open_exception(name)
        and result.is_retired(name) == budgets.is_retired(name)
    }
  }

  // It always loads, as long as `json.pretty` doesn't spoil the text (see `saved.encode`).
  claim succeeds or json.has_lone_surrogate(budgets.to_json())

  Budgets.from_json(budgets.to_json())
}
