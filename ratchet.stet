// Size budgets that tighten when a component shrinks, and only rise by a recorded exception.

pub module

must be proved
must only panic explicitly

import ./component { Component, is_lowered_by }
import ./invariants
import ./policy as policies
import ./report
import ./rules
import ./saved
import ./whole_build { Measurement }

pub type Advice = rules.Advice
pub type Budget = rules.Budget
pub type Verdict = rules.Verdict
pub type Entry = component.Entry
pub type Evaluation = component.Evaluation
pub type SetAside = component.SetAside
pub type Exception = component.Exception
pub type Withdrawal = component.Withdrawal
pub type Retirement = component.Retirement
pub type Renaming = component.Renaming
pub type Renamed = component.Renamed
pub type Refusal = component.Refusal
pub type LoadError = saved.LoadError
pub type Percent = policies.Percent
pub type Review = policies.Review
pub type Report = report.Report
pub type ReportLine = report.ReportLine
pub type Outcome = report.Outcome

// Every component's budget and history.
pub type Budgets { components: Map<Text, Component> }
  // An empty history, too many old entries or a rename to itself could be saved but wouldn't load.
  claim invariants.are_well_formed(@components)

  // Even in budgets that were loaded from a file, a rename only passes on what the old name had.
  claim invariants.are_renames_backed(@components)

  // The earlier history is always a prefix of the later one. Claims on every method don't cover
  // a plain function, so whatever edits a Budgets has to be a method. test/interface.sh fails on
  // any new public function.
  claim every pub method {
    every name: Text { is_prefix((old self).history(name), @history(name)) }
  }

  claim every pub method {
    every name: Text { rises_only_by_exception(name, old self, self) }
  }

  claim every pub method {
    every name: Text { gains_allowance_only_by_new_exception(name, old self, self) }
  }

  claim every pub method {
    every name: Text { retirement_is_explained(name, old self, self) }
  }

pub fn Budgets.new() -> Budgets {
  claim every name: Text {
    result.budget(name) is none and result.history(name).is_empty() and not result.is_retired(name)
  }

  Budgets { components: Map() }
}

// Reads what `to_json` wrote, and checks each entry against the rules and the entries before it. A
// rename's entry is also checked against the old name's history.
pub fn Budgets.from_json(source: [u8]) -> Budgets fails LoadError {
  claim if succeeds { saved.holds(source, result.components) }

  Budgets { components: saved.decode(source) }
}

// Writes every history, for the caller to keep until the next build.
pub fn Budgets.to_json(self) -> Text { saved.encode(@components) }

// The components that have a budget, in the order that they first got one.
pub fn Budgets.names(self) -> List<Text> {
  claim every name: Text { result.has(name) == (@budget(name) is not none) }

  @components.keys()
}

// Returns none if no build or rename has given this name a budget.
pub fn Budgets.budget(self, name: Str) -> Budget? { (try @components.get(name)).budget }

// The exception that a component's next build, or a rename to its name, could use. Its limit has
// fallen by as much as the budget has tightened since it was recorded. If it was open in an old
// file, only the tightenings since that was loaded count.
pub fn Budgets.open_exception(self, name: Str) -> Exception? {
  (try @components.get(name)).exception
}

// Whether a person has retired a component, and it hasn't come back since. An unknown one isn't.
pub fn Budgets.is_retired(self, name: Str) -> Bool { @components.get(name)?.is_retired else false }

// All that has happened to a component, oldest first.
pub fn Budgets.history(self, name: Str) -> [Entry] {
  from self

  found = @components.get(name) else return []
  found.history
}

// Judges one component's size in a build, moves its budget, and adds the result to its history.
// The policy is asked once. If it fails, so does this call, and nothing changes.
pub fn Budgets.evaluate<E>(
  edit self,
  name: Str,
  build: Str,
  size: Size,
  policy: readonly fn(Review) -> Advice fails E = default_policy,
) -> Evaluation fails E {
  spec before = (old self).budget(name)
  spec open = (old self).open_exception(name)

  claim if fails { identical(self, old self) }
  claim changes_only(name, old self, self)

  // The result, the history and the budget all tell the same story.
  claim if succeeds {
    result.build == build
      and result.size == size
      and result.old_budget == before
      and @budget(name) == result.new_budget
      and @history(name) == (old self).history(name) + [:evaluated(result)]
  }

  // The verdict says what happened to the budget, and a build that passes ends a retirement.
  claim if succeeds {
    result.verdict == verdict_for(result)
      and result.passed() == (size <= result.new_budget)
      and @is_retired(name) == ((old self).is_retired(name) and not result.passed())
  }

  // A name with no budget gets just what the build needs.
  claim if succeeds and before is none {
    result.new_budget == needs(size, result.advice) and @open_exception(name) is none
  }

  // A build that fits keeps its savings, but never at the cost of the headroom, or on a size that's
  // in doubt. An open exception stays open, and its limit falls by just what the budget does.
  claim if succeeds and before is some(budget) and size <= budget {
    is_lowered_by(budget - result.new_budget, open, @open_exception(name)) and match result.advice {
      :headroom(headroom) => result.new_budget == min(budget, size + headroom)
      :suspicious(_) => result.new_budget == budget
    }
  }

  // A build that's too large passes exactly when an exception covers it. That uses the exception
  // up, and gives the build no more than it needs, however high the limit is.
  claim if succeeds and before is some(budget) and size > budget {
    if open is some(exception) and size <= exception.limit {
      result.passed()
        and result.new_budget == min(exception.limit, needs(size, result.advice))
        and @open_exception(name) is none
    } else {
      not result.passed() and result.new_budget == budget and @open_exception(name) == open
    }
  }

  // This follows from the last two, and is kept because it's SPEC.md's rule in its own words: a
  // build that fits never raises its budget, and one that exceeds it never tightens it.
  claim if succeeds and before is some(budget) {
    if size <= budget { result.new_budget <= budget } else { result.new_budget >= budget }
  }

  advice = @ask(name, size, policy)
  edit found = @components.get_or_insert(name, Component.new())
  evaluation = found.evaluate(build, size, advice)
  proof invariants.renames_stay_backed(old @components, @components)
  evaluation
}

// Judges all of a build's sizes together. It passes if no component is missing and none exceeds,
// and then does what `evaluate` would for each in turn. Otherwise it only adds to histories.
// The policy is asked once for each size, in order. If it fails, so does this call, and nothing
// changes.
pub fn Budgets.evaluate_build<E>(
  edit self,
  build: Str,
  sizes: Map<Text, Size>,
  policy: readonly fn(Review) -> Advice fails E = default_policy,
) -> Report fails E {
  spec before = old self

  claim if fails { identical(self, before) }
  claim if succeeds {
    result.passed
      == ((every name: Text { not is_missing(name, before, sizes) })
        and every name, size in sizes { size <= before.ceiling(name) })
  }

  // A build that fails changes nothing but histories.
  claim if succeeds and not result.passed {
    @names() == before.names() and every name: Text {
      @budget(name) == before.budget(name)
        and @open_exception(name) == before.open_exception(name)
        and @is_retired(name) == before.is_retired(name)
    }
  }

  // One that passes has let nothing slip by.
  claim if succeeds and result.passed {
    (every name in @names() {
      sizes.has(name) or @is_retired(name) and before.is_retired(name)
    })
      and every name, size in sizes {
        @budget(name) is some(budget) and size <= budget and not @is_retired(name)
      }
  }

  // Savings aren't handed back: an exception that stays open allows as many bytes as it did.
  claim every name: Text {
    @open_exception(name) is none or @allowance(name) == before.allowance(name)
  }

  claim every name: Text {
    sizes.has(name) or identical(@components.get(name), before.components.get(name))
  }

  // Each size is on record, unless it's set aside and its name is unknown.
  claim if succeeds {
    every name, size in sizes {
      if result.passed or before.budget(name) is not none {
        @history(name).size == before.history(name).size + 1
          and @history(name).last() is some(entry)
          and records(entry, build, size, not result.passed and size <= before.ceiling(name))
      } else {
        @history(name).is_empty()
      }
    }
  }

  measured = @ask_about_each(sizes, policy)
  prove every name, size in sizes { measured.has(name) and measured[name].size == size }
  judged = whole_build.judge(edit @components, build, measured)

  // Without this step the proof needs a longer search than `stet add` gives it.
  prove every name, measurement in measured {
    @open_exception(name) is none or @allowance(name) == before.allowance(name)
  } by {
    whole_build.allowance_is_kept(
      before.components.get(name),
      @components.get(name),
      build,
      measurement,
      judged.passed,
    )
  }

  judged
}

fn Budgets.ask_about_each<E>(
  self,
  sizes: Map<Text, Size>,
  policy: readonly fn(Review) -> Advice fails E,
) -> Map<Text, Measurement> fails E {
  claim if succeeds { result.keys() == sizes.keys() }
  claim if succeeds {
    every name: Text { result.get(name)?.size == sizes.get(name) }
  }

  Map.of(sizes.entry_list(), entry => {
    (entry.key, Measurement { size: entry.value, advice: @ask(entry.key, entry.value, policy) })
  })
}

fn Budgets.ask<E>(
  self,
  name: Str,
  size: Size,
  policy: readonly fn(Review) -> Advice fails E,
) -> Advice fails E {
  policy(Review { name, size, budget: @budget(name), history: @history(name) })
}

// Leaves a headroom of 2%, and flags nothing.
pub fn default_policy(review: Review) -> Advice {
  claim result is :headroom(bytes) and 0 <= bytes * 50 - review.size < 50

  review.percent_headroom(2)
}

// Lets one later build, or a rename to this name, raise the component's budget, to at most the
// exception's limit, less any savings that come first. It takes the place of any exception that's
// still open. One that the component's history already has is refused, whether it's open or closed.
pub fn Budgets.record_exception(edit self, name: Str, exception: Exception) fails Refusal {
  claim succeeds
    == ((old self).budget(name) is some(budget)
      and exception.limit > budget
      and not exception.person.is_blank()
      and not exception.reason.is_blank()
      and not (old self).history(name).has(:exception_recorded(exception)))

  claim if succeeds {
    @open_exception(name) == exception
      and @history(name) == (old self).history(name) + [:exception_recorded(exception)]
  }

  claim @budget(name) == (old self).budget(name)
  claim if fails { identical(self, old self) }
  claim changes_only(name, old self, self)

  edit found = @components.get(name) else fail :unknown_component
  found.record_exception(exception)
}

// Closes a component's open exception, so that no build or rename can use it.
pub fn Budgets.withdraw_exception(edit self, name: Str, withdrawal: Withdrawal) fails Refusal {
  claim succeeds
    == ((old self).open_exception(name) is not none
      and not withdrawal.person.is_blank()
      and not withdrawal.reason.is_blank())

  claim if succeeds {
    @open_exception(name) is none
      and @history(name) == (old self).history(name) + [:exception_withdrawn(withdrawal)]
  }

  claim @budget(name) == (old self).budget(name)
  claim if fails { identical(self, old self) }
  claim changes_only(name, old self, self)

  edit found = @components.get(name) else fail :unknown_component
  found.withdraw_exception(withdrawal)
}

// Lets whole builds leave a component out, and closes its open exception. It keeps its budget, so
// if it's measured again, it's judged against that. It comes back when it passes, or when it's the
// new name in a rename.
pub fn Budgets.retire(edit self, name: Str, retirement: Retirement) fails Refusal {
  claim succeeds
    == ((old self).budget(name) is not none
      and not (old self).is_retired(name)
      and not retirement.person.is_blank()
      and not retirement.reason.is_blank())

  claim if succeeds {
    @is_retired(name)
      and @open_exception(name) is none
      and @history(name) == (old self).history(name) + [:retired(retirement)]
  }

  claim @budget(name) == (old self).budget(name) and @names() == (old self).names()
  claim if fails { identical(self, old self) }
  claim changes_only(name, old self, self)

  edit found = @components.get(name) else fail :unknown_component
  found.retire(retirement)
}

// Retires the old name, and gives its budget to the new one, which has to be unknown or retired.
// If that would raise a retired component's budget, the new name needs an open exception that
// allows it. Afterward neither name has an open exception.
pub fn Budgets.rename(edit self, old_name: Str, new_name: Str, renaming: Renaming) fails Refusal {
  spec before = old self

  claim succeeds
    == (before.budget(old_name) is some(given)
      and not before.is_retired(old_name)
      and not renaming.person.is_blank()
      and not renaming.reason.is_blank()
      and if before.budget(new_name) is some(kept) {
        before.is_retired(new_name) and given <= kept + before.allowance(new_name)
      })

  claim if succeeds {
    @is_retired(old_name)
      and @budget(old_name) == before.budget(old_name)
      and @history(old_name)
        == before.history(old_name)
          + [:retired(Retirement { person: renaming.person, reason: renaming.reason })]
  }

  claim if succeeds {
    not @is_retired(new_name)
      and @budget(new_name) == before.budget(old_name)
      and @history(new_name).size == before.history(new_name).size + 1
      and @history(new_name).last() is some(:renamed(made))
      and made.person == renaming.person
      and made.reason == renaming.reason
      and made.old_name == old_name
      and made.budget == before.budget(old_name)
  }

  claim if succeeds {
    @open_exception(old_name) is none and @open_exception(new_name) is none
  }

  claim if succeeds and before.budget(new_name) is none { @names() == before.names() + [new_name] }
  claim if before.budget(new_name) is not none { @names() == before.names() }
  claim if fails { identical(self, before) }
  claim every other: Text {
    other == old_name
      or other == new_name
      or identical(@components.get(other), before.components.get(other))
  }

  Renaming { person, reason } = renaming
  retirement = Retirement { person, reason }

  // Both names are checked before either changes.
  budget = @budget(old_name) else fail :unknown_component
  @components[old_name].check_can_retire(retirement)
  if @components.get(new_name) is some(found) { found.check_can_take_over(budget) }

  @components[old_name].retire(retirement)
  edit successor = @components.get_or_insert(new_name, Component.new())
  successor.take_over(Renamed { person, reason, old_name, budget })
}

// A budget is never lost, and if it's higher than before, then the component's history already had
// an exception, still open, whose limit allows the new value.
spec fn rises_only_by_exception(name: Str, before: Budgets, after: Budgets) -> Bool {
  was = before.budget(name) else return true
  now = after.budget(name) else return false
  if now <= was { return true }
  exception = before.open_exception(name) else return false
  now <= exception.limit
    and component.was_recorded(before.history(name), exception)
    and not exception.person.is_blank()
    and not exception.reason.is_blank()
}

// If a component may grow by more bytes than before, a person has just given an exception that its
// history didn't have. So no call, however often it's repeated, restores bytes that are gone.
spec fn gains_allowance_only_by_new_exception(name: Str, before: Budgets, after: Budgets) -> Bool {
  if after.allowance(name) <= before.allowance(name) { return true }
  after.history(name).last() is some(:exception_recorded(given))
    and after.open_exception(name) == given
    and not before.history(name).has(:exception_recorded(given))
}

// A component is only retired by a new entry that says so, and only comes back by a build that
// passed, or by a rename to it.
spec fn retirement_is_explained(name: Str, before: Budgets, after: Budgets) -> Bool {
  if after.is_retired(name) == before.is_retired(name) { return true }
  if after.history(name).size != before.history(name).size + 1 { return false }
  if after.is_retired(name) { return after.history(name).last() is some(:retired(_)) }
  if after.history(name).last() is some(:renamed(_)) { return true }
  after.history(name).last() is some(:evaluated(build)) and build.size <= build.new_budget
}

spec fn is_missing(name: Str, budgets: Budgets, sizes: Map<Text, Size>) -> Bool {
  budgets.budget(name) is not none and not budgets.is_retired(name) and not sizes.has(name)
}

// The largest size that would pass if it were judged alone.
internal spec fn Budgets.ceiling(self, name: Str) -> Int {
  component.ceiling(@components.get(name))
}

// How many bytes of growth a component's open exception allows.
internal spec fn Budgets.allowance(self, name: Str) -> Int {
  component.allowance(@components.get(name))
}

spec fn records(entry: Entry, build: Str, size: Size, is_set_aside: Bool) -> Bool {
  if is_set_aside {
    return entry is :set_aside(made) and made.build == build and made.size == size
  }

  entry is :evaluated(made) and made.build == build and made.size == size
}

// A build that's in doubt gets no headroom.
spec fn needs(size: Size, advice: Advice) -> Int {
  if advice is :headroom(headroom) { size + headroom } else { size }
}

// The verdict that describes what an evaluation did to its budget.
spec fn verdict_for(evaluation: Evaluation) -> Verdict {
  was = evaluation.old_budget else return :started
  if evaluation.new_budget > was { return :raised }
  if evaluation.new_budget < was { return :tightened }
  if evaluation.size > was { return :exceeded }
  if evaluation.advice is :suspicious(_) { :flagged } else { :held }
}

spec fn is_prefix(earlier: [Entry], later: [Entry]) -> Bool {
  earlier.size <= later.size and later[..earlier.size] == earlier
}

spec fn changes_only(name: Str, before: Budgets, after: Budgets) -> Bool {
  every other: Text {
    other == name or identical(after.components.get(other), before.components.get(other))
  }
}
