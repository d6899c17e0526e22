// One component's budget, and the history that accounts for it. Only this module can change either.

must not panic

import ./rules { Advice, Budget, Verdict, largest_budget }

// One build of a component, and what it did to the budget.
pub data Evaluation {
  build: Text,  // The caller's label for it, such as a commit.
  size: Size,
  advice: Advice,  // What the policy said.
  verdict: Verdict,
  old_budget: Budget?,  // This is none if no build or rename had given the name a budget.
  new_budget: Budget,
}

pub fn Evaluation.passed(self) -> Bool { @verdict != :exceeded }

// A size that would have passed, in a whole build that failed. It changed nothing.
pub data SetAside { build: Text, size: Size, advice: Advice }

// A person's permission for one component's budget to rise once, to at most `limit`. While it's
// open, its limit falls as far as the budget does. The history keeps the limit that they gave.
pub data Exception { person: Text, reason: Text, limit: Size }

pub data Withdrawal { person: Text, reason: Text }

// A person's word that a whole build needn't measure a component any more. A rename makes one for
// the old name.
pub data Retirement { person: Text, reason: Text }

// A person's word that a component now goes by another name.
pub data Renaming { person: Text, reason: Text }

// The budget that a component took from `old_name`, when a person renamed that one to it.
pub data Renamed { person: Text, reason: Text, old_name: Text, budget: Budget }

pub type Entry =
  | evaluated(Evaluation)
  | exception_recorded(Exception)
  | exception_withdrawn(Withdrawal)
  | retired(Retirement)
  | set_aside(SetAside)
  | renamed(Renamed)

// Why an exception wasn't recorded or withdrawn, or a component wasn't retired or renamed.
pub type Refusal =
  | unknown_component
  | blank_person
  | blank_reason
  | limit_not_above_budget
  | no_open_exception
  | already_retired
  | new_name_in_use
  | new_name_has_lower_budget
  | already_recorded

Refusal is Shown {
  fn text(self) -> Text {
    match self {
      :unknown_component => "the component has never been built"
      :blank_person => "the person is blank"
      :blank_reason => "the reason is blank"
      :limit_not_above_budget => "the limit isn't above the component's budget"
      :no_open_exception => "the component has no open exception"
      :already_retired => "the component is already retired"
      :new_name_in_use => "the new name has a budget and isn't retired"
      :new_name_has_lower_budget =>
        "the new name was retired with a lower budget, and no exception for it allows this one"
      :already_recorded => "the exception is already recorded"
    }
  }
}

pub type Component {
  pub readonly history: List<Entry> = [],
  pub readonly budget: Budget? = none,
  pub readonly exception: Exception? = none,
  pub readonly is_retired: Bool = false,

  // How many of the history's first entries were made before tightenings lowered limits.
  pub readonly old_entries: Size,
}
  claim @budget == budget_after(@history)
  claim @exception == exception_after(@history, @old_entries)
  claim @is_retired == is_retired_after(@history)
  claim (@budget is none) == @history.is_empty()
  claim if @exception is some(open) { not open.person.is_blank() and not open.reason.is_blank() }
  claim if @exception is some(open) { @budget is some(budget) and budget < open.limit }
  claim if @budget is some(budget) { budget <= largest_budget }
  claim is_lawful(@history, @old_entries)

  // Even in a history that was loaded from a file, an exception accounts for every rise.
  claim every at in 0..@history.size {
    not is_unexcused_rise(@history[..at], @old_entries, @history[at])
  }

// Only a component whose saved history is about to be replayed has old entries.
pub fn Component.new(old_entries: Size = 0) -> Component { Component { old_entries } }

pub fn Component.evaluate(edit self, build: Str, size: Size, take advice: Advice) -> Evaluation {
  decision = rules.decide(@budget, @exception?.limit, size, advice)
  evaluation = Evaluation {
    build,
    size,
    advice,
    verdict: decision.verdict,
    old_budget: @budget,
    new_budget: decision.budget,
  }

  // The person approved some bytes of growth, and not the spending of later savings.
  if decision.verdict == :tightened and not @is_next_entry_old() and @budget is some(budget) {
    if edit @exception is some(open) { open.limit -= budget - decision.budget }
  }

  @history.push(:evaluated(evaluation))
  @budget = decision.budget
  if evaluation.passed() { @is_retired = false }

  // If it stayed open, later savings could be spent again with nobody's say.
  if decision.verdict == :raised { @exception = none }
  evaluation
}

pub fn Component.would_exceed(self, size: Size, advice: Advice) -> Bool {
  rules.decide(@budget, @exception?.limit, size, advice).verdict == :exceeded
}

pub fn Component.set_aside(edit self, take aside: SetAside) {
  require @can_set_aside(aside) and not @is_next_entry_old()

  @history.push(:set_aside(aside))
}

// A name with no budget has no history to add to, and a size that exceeds is always judged.
pub fn Component.can_set_aside(self, aside: SetAside) -> Bool {
  @budget is not none and not @would_exceed(aside.size, aside.advice)
}

// Only loading allows a repeat, since earlier versions saved them.
pub fn Component.record_exception(edit self, take exception: Exception, allows_repeat: Bool = false)
    fails Refusal {
  budget = @budget else fail :unknown_component
  check_not_blank(exception.person, exception.reason)

  // Such a limit would allow no growth.
  if exception.limit <= budget { fail :limit_not_above_budget }

  // A job that's rerun would otherwise hand savings back, or reopen an exception that was closed.
  // This check has to be the last, since README.md promises that any other refusal comes first.
  if not allows_repeat and @history.has(:exception_recorded(exception)) { fail :already_recorded }

  @history.push(:exception_recorded(exception))
  @exception = exception
}

pub fn Component.withdraw_exception(edit self, take withdrawal: Withdrawal) fails Refusal {
  check_not_blank(withdrawal.person, withdrawal.reason)
  if @exception is none { fail :no_open_exception }
  @history.push(:exception_withdrawn(withdrawal))
  @exception = none
}

pub fn Component.retire(edit self, take retirement: Retirement) fails Refusal {
  require not @is_next_entry_old()

  @check_can_retire(retirement)
  @history.push(:retired(retirement))
  @exception = none
  @is_retired = true
}

pub fn Component.check_can_retire(self, retirement: Retirement) fails Refusal {
  if @budget is none { fail :unknown_component }
  check_not_blank(retirement.person, retirement.reason)
  if @is_retired { fail :already_retired }
}

// Makes this component the new name in a rename.
pub fn Component.take_over(edit self, take renamed: Renamed) fails Refusal {
  require not @is_next_entry_old() and renamed.budget <= largest_budget

  check_not_blank(renamed.person, renamed.reason)
  @check_can_take_over(renamed.budget)
  @history.push(:renamed(renamed))
  @budget = renamed.budget
  @exception = none
  @is_retired = false
}

pub fn Component.check_can_take_over(self, budget: Budget) fails Refusal {
  kept = @budget else return
  if not @is_retired { fail :new_name_in_use }

  // A retired component's budget is still a budget, so only its own exception can raise it.
  if budget > max(kept, @exception?.limit else 0) { fail :new_name_has_lower_budget }
}

pub fn Component.is_next_entry_old(self) -> Bool { @history.size < @old_entries }

fn check_not_blank(person: Str, reason: Str) fails Refusal {
  if person.is_blank() { fail :blank_person }
  if reason.is_blank() { fail :blank_reason }
}

// The largest size that would pass if it were judged alone. Any size does for a name that has no
// budget. This doesn't call `decide`, so it can't share a mistake with it.
pub spec fn ceiling(component: Component?) -> Int {
  budget = component?.budget else return Size.largest()
  max(budget, component?.exception?.limit else 0)
}

// How many bytes of growth a component's open exception allows.
pub spec fn allowance(component: Component?) -> Int {
  open = component?.exception else return 0
  open.limit - (component?.budget else 0)
}

// Whether the rules would have made each entry of a history, given the entries before it.
pub spec fn is_lawful(history: [Entry], old_entries: Int) -> Bool {
  every at in 0..history.size { may_follow(history[..at], old_entries, history[at]) }
}

pub spec fn may_follow(earlier: [Entry], old_entries: Int, entry: Entry) -> Bool {
  budget = budget_after(earlier)
  open = exception_after(earlier, old_entries)
  match entry {
    :evaluated(build) => {
      decision = rules.decide(budget, open?.limit, build.size, build.advice)
      build.old_budget == budget
        and build.new_budget == decision.budget
        and build.verdict == decision.verdict
    }
    :exception_recorded(exception) => budget is some(current)
      and current < exception.limit
      and not exception.person.is_blank()
      and not exception.reason.is_blank()
    :exception_withdrawn(withdrawal) =>
      open is not none and not withdrawal.person.is_blank() and not withdrawal.reason.is_blank()
    :retired(retirement) => earlier.size >= old_entries
      and budget is not none
      and not is_retired_after(earlier)
      and not retirement.person.is_blank()
      and not retirement.reason.is_blank()
    :set_aside(aside) => earlier.size >= old_entries
      and budget is some(current)
      and aside.size <= max(current, open?.limit else 0)
    :renamed(renamed) => earlier.size >= old_entries
      and not renamed.person.is_blank()
      and not renamed.reason.is_blank()
      and renamed.budget <= largest_budget
      and if budget is some(kept) {
        is_retired_after(earlier) and renamed.budget <= max(kept, open?.limit else 0)
      }
  }
}

// This doesn't call `decide`, so it can't share a mistake with it, as `may_follow` would.
spec fn is_unexcused_rise(earlier: [Entry], old_entries: Int, entry: Entry) -> Bool {
  now = match entry {
    :evaluated(build) => build.new_budget
    :renamed(renamed) => renamed.budget
    :exception_recorded(_) | :exception_withdrawn(_) | :retired(_) | :set_aside(_) => return false
  }

  was = budget_after(earlier) else return false
  now > max(was, exception_after(earlier, old_entries)?.limit else 0)
}

// The budget that the latest build or rename in a history left.
pub spec fn budget_after(history: [Entry]) -> Budget? {
  match try history.last() {
    :evaluated(evaluation) => evaluation.new_budget
    :renamed(renamed) => renamed.budget
    :exception_recorded(_) | :exception_withdrawn(_) | :retired(_) | :set_aside(_) =>
      budget_after(history[..history.size - 1])
  }
}

// Whether a history has a retirement, with no rename to it or build that passed since.
spec fn is_retired_after(history: [Entry]) -> Bool {
  last = history.last() else return false
  if last is :retired(_) { return true }
  if last is :renamed(_) { return false }
  if last is :evaluated(build) and build.verdict != :exceeded { return false }
  is_retired_after(history[..history.size - 1])
}

// The latest exception in a history, unless it has since been used, withdrawn or closed by a
// retirement or a rename. Its limit is less by what each later build has saved, unless that entry
// is old.
spec fn exception_after(history: [Entry], old_entries: Int) -> Exception? {
  claim if result is some(open) { was_recorded(history, open) }

  // Nothing lowers a limit in an old file.
  claim if history.size <= old_entries and result is some(open) {
    history.has(:exception_recorded(open))
  }

  match try history.last() {
    :evaluated(Evaluation { verdict: :raised, .. }) | :exception_withdrawn(_) => none
    :retired(_) | :renamed(_) => none
    :evaluated(build) => {
      open = try exception_after(history[..history.size - 1], old_entries)
      if history.size <= old_entries { return open }
      Exception { ..open, limit: try Size.of(open.limit - savings(build)) }
    }
    :set_aside(_) => exception_after(history[..history.size - 1], old_entries)
    :exception_recorded(exception) => exception
  }
}

// Whether `after` is what a new build leaves of the exception that was open before it.
pub spec fn is_left_by(build: Evaluation, before: Exception?, after: Exception?) -> Bool {
  if build.verdict == :raised {
    after is none
  } else {
    is_lowered_by(savings(build), before, after)
  }
}

// Whether an exception is as it was, but for a limit that's this many bytes lower.
pub spec fn is_lowered_by(bytes: Int, before: Exception?, after: Exception?) -> Bool {
  was = before else return after is none
  after is some(now)
    and now.person == was.person
    and now.reason == was.reason
    and now.limit == was.limit - bytes
}

// How many bytes a build took off its budget.
spec fn savings(build: Evaluation) -> Int {
  was = build.old_budget else return 0
  max(was - build.new_budget, 0)
}

// Whether this person recorded an exception, for this reason, with at least this limit.
pub spec fn was_recorded(history: [Entry], open: Exception) -> Bool {
  any entry in history {
    entry is :exception_recorded(given)
      and given.person == open.person
      and given.reason == open.reason
      and given.limit >= open.limit
  }
}
