// Compares the package, as a user sees it, with a plain model that's written from README.md and
// NOTES.md. It shares no code with the package, or with the other tests.

import json
import ratchet { Advice, Budgets, Exception, Renaming, Retirement, Withdrawal }

// Few names and small numbers, so that steps often meet and often tie.
type Name = web | cli
type Small = Int where 0 <= it <= 12
type Reason = maps | fonts

data Measured { size: Small, headroom: Small? }  // A size that's in doubt has no headroom.

type Step =
  | build(Name, size: Small, headroom: Small)
  | doubted_build(Name, size: Small)
  | allow(Name, Reason, limit: Small)
  | withdraw(Name)
  | retire(Name)
  | rename(old_name: Name, new_name: Name)
  | whole_build(Map<Name, Measured>)
  | save_and_load

data Model {
  budget: Int? = none,
  limit: Int? = none,
  entries: Int = 0,
  is_retired: Bool = false,
  given: List<(Reason, Int)> = [],  // Every exception that was recorded.

  // The package that saved old files didn't lower limits, or refuse an exception that it had.
  is_old: Bool = false,
}

// Returns whether the build passes. A build that's in doubt has no headroom.
fn Model.build(edit self, size: Int, headroom: Int?) -> Bool {
  @entries += 1
  roomy = size + (headroom else 0)
  match (@budget, @limit) {
    (none, _) => @budget = roomy
    (some(budget), _) if size <= budget => if headroom is not none and roomy < budget {
      @budget = roomy
      if not @is_old { @limit = @limit.map(limit => limit - (budget - roomy)) }
    }
    (_, some(limit)) if size <= limit => {
      @budget = min(limit, roomy)
      @limit = none
    }
    else => return false
  }

  @is_retired = false
  true
}

fn Model.allow(edit self, reason: Reason, limit: Int) -> Bool {
  if not (@budget is some(budget) and limit > budget) { return false }
  if not @is_old and @given.has((reason, limit)) { return false }
  @given.push((reason, limit))
  @limit = limit
  @entries += 1
  true
}

fn Model.withdraw(edit self) -> Bool {
  if @limit.take() is none { return false }
  @entries += 1
  true
}

fn Model.retire(edit self) -> Bool {
  if @budget is none or @is_retired { return false }
  @is_retired = true
  @limit = none
  @entries += 1
  true
}

fn model_rename(edit models: [Model; 2], old_name: Name, new_name: Name) -> Bool {
  var source = copy models[Int(old_name)]
  target = models[Int(new_name)]
  budget = source.budget else return false
  if not source.retire() { return false }
  if target.budget is some(kept) {
    is_allowed = budget <= kept or target.limit is some(limit) and budget <= limit
    if not target.is_retired or not is_allowed { return false }
  }

  models[Int(new_name)] = Model { budget, entries: target.entries + 1, given: target.given }
  models[Int(old_name)] = source
  true
}

// Returns whether the build passes, and the names on its report, in order.
fn model_whole_build(
  edit models: [Model; 2],
  known: [Name],
  sizes: Map<Name, Measured>,
) -> (Bool, List<Name>) {
  var tried = copy models, exceeded = List<Name>(), rest = List<Name>()
  for name, measured in sizes {
    fits = tried[Int(name)].build(measured.size, measured.headroom.map(bytes => Int(bytes)))
    if fits { rest.push(name) } else { exceeded.push(name) }
  }

  missing = known.filter(name => not models[Int(name)].is_retired and not sizes.has(name))
  passes = exceeded.is_empty() and missing.is_empty()
  if passes {
    models = tried
  } else {
    for name in known.filter(name => sizes.has(name)) { models[Int(name)].entries += 1 }
  }

  (passes, exceeded + missing + rest)
}

fn whole_build(edit budgets: Budgets, sizes: Map<Name, Measured>) -> (Bool, List<Name>) {
  before = copy budgets
  given = Map<Text, Size>.of(sizes.keys(), name => (name.name, sizes[name].size))
  report = budgets.evaluate_build("b", given, review => {
    if sizes[name_of(review.name)].headroom is some(bytes) { return :headroom(bytes) }
    :suspicious("odd")
  })

  for line in report.lines {
    expect line.size == given.get(line.name)
    expect line.old_budget == before.budget(line.name)
    expect line.new_budget == budgets.budget(line.name)
  }

  (report.passed, report.lines.map(line => name_of(line.name)))
}

fn name_of(text: Str) -> Name { Name.from_name(text) else panic("no step has this name") }

fn allow(edit budgets: Budgets, name: Name, reason: Reason, limit: Size) -> Bool {
  exception = Exception { person: "Ann", reason: reason.name, limit }
  budgets.record_exception(name.name, exception) catch _ { return false }
  true
}

fn withdraw(edit budgets: Budgets, name: Name) -> Bool {
  withdrawal = Withdrawal { person: "Bo", reason: "dropped" }
  budgets.withdraw_exception(name.name, withdrawal) catch _ { return false }
  true
}

fn retire(edit budgets: Budgets, name: Name) -> Bool {
  retirement = Retirement { person: "Cy", reason: "merged" }
  budgets.retire(name.name, retirement) catch _ { return false }
  true
}

fn rename(edit budgets: Budgets, old_name: Name, new_name: Name) -> Bool {
  renaming = Renaming { person: "Di", reason: "bundler" }
  budgets.rename(old_name.name, new_name.name, renaming) catch _ { return false }
  true
}

fn build(edit budgets: Budgets, name: Name, size: Size, advice: Advice) -> Bool {
  budgets.evaluate(name.name, "b", size, _ => advice).passed()
}

fn expect_agreement(edit budgets: Budgets, edit models: [Model; 2], steps: [Step]) {
  for step in steps {
    before = copy budgets
    match step {
      :build(name, size, headroom) => {
        expected = models[Int(name)].build(size, headroom)
        expect build(edit budgets, name, size, :headroom(headroom)) == expected
      }
      :doubted_build(name, size) => {
        expected = models[Int(name)].build(size, none)
        expect build(edit budgets, name, size, :suspicious("odd")) == expected
      }
      :allow(name, reason, limit) =>
        expect allow(edit budgets, name, reason, limit) == models[Int(name)].allow(reason, limit)
      :withdraw(name) => expect withdraw(edit budgets, name) == models[Int(name)].withdraw()
      :retire(name) => expect retire(edit budgets, name) == models[Int(name)].retire()
      :rename(old_name, new_name) => {
        expected = model_rename(edit models, old_name, new_name)
        expect rename(edit budgets, old_name, new_name) == expected
      }
      :whole_build(sizes) => {
        expected = model_whole_build(edit models, before.names().map(name_of), sizes)
        expect whole_build(edit budgets, sizes) == expected
      }
      :save_and_load => budgets = Budgets.from_json(budgets.to_json())
    }

    expect budgets.names()[..before.names().size] == before.names()
    for name in Name.all {
      model = models[Int(name)]
      history = budgets.history(name.name)
      earlier = before.history(name.name)
      expect budgets.budget(name.name) == model.budget
      expect budgets.names().has(name.name) == (model.budget is not none)
      expect budgets.open_exception(name.name)?.limit == model.limit
      expect budgets.is_retired(name.name) == model.is_retired
      expect history.size == model.entries and history[..earlier.size] == earlier
    }
  }
}

test "any steps agree with the model, and only add to the history" (steps: List<Step>) {
  var budgets = Budgets.new(), models = [Model {}, Model {}]
  expect_agreement(edit budgets, edit models, steps + [:save_and_load])
}

// A rename onto a retired name needs several steps to line up, so this starts close to one.
test "any steps after a rename agree with the model" (
  kept: Small,
  size: Small,
  limit: Small,
  steps: List<Step>,
) {
  var budgets = Budgets.new(), models = [Model {}, Model {}]
  opening: List<Step> = [
    :build(:web, kept, 0),
    :retire(:web),
    :allow(:web, :maps, limit),
    :build(:cli, size, 0),
  ]

  expect_agreement(
    edit budgets,
    edit models,
    opening + [:rename(:cli, :web)] + steps + [:save_and_load],
  )
}

// Takes a build's step, and returns its entry as an old file has it.
fn Model.old_build(edit self, size: Int, headroom: Int?) -> Text {
  was = @budget
  passed = @build(size, headroom)
  now = @budget else panic("a build leaves a budget")
  verdict = match was {
    none => "started"
    some(budget) if now > budget => "raised"
    some(budget) if now < budget => "tightened"
    else => if not passed { "exceeded" } else if headroom is none { "flagged" } else { "held" }
  }

  advice = headroom.map(bytes => "\"headroom\":{bytes}") else `"suspicious":"odd"`
  old_budget = was.map(budget => ",\"old_budget\":{budget}") else ""
  "\{\"evaluated\":\{\"build\":\"b\",\"size\":{size},\"advice\":\{{advice}},"
    + "\"verdict\":\"{verdict}\"{old_budget},\"new_budget\":{now}}}"
}

// Takes the steps by the old rules, and returns the file that the package then saved.
fn old_file(edit models: [Model; 2], steps: [Step]) -> Text {
  var histories = Map<Name, List<Text>>()
  for edit model in models { model.is_old = true }
  for step in steps {
    (name, entry) = match step {
      :build(name, size, headroom) => (name, models[Int(name)].old_build(size, headroom))
      :doubted_build(name, size) => (name, models[Int(name)].old_build(size, none))
      :allow(name, reason, limit) => {
        if not models[Int(name)].allow(reason, limit) { continue }
        given = "\"reason\":\"{reason.name}\",\"limit\":{limit}"
        (name, `{"exception_recorded":{"person":"Ann",` + "{given}}}")
      }
      :withdraw(name) => {
        if not models[Int(name)].withdraw() { continue }
        (name, `{"exception_withdrawn":{"person":"Bo","reason":"dropped"}}`)
      }
      // The package didn't have these then.
      :retire(_) | :rename(_, _) | :whole_build(_) => continue
      :save_and_load => continue
    }

    histories.get_or_insert(name, []).push(entry)
  }

  for edit model in models { model.is_old = false }
  members = histories.map((name, entries) => "\"{name.name}\":[{entries.join(",")}]")
  json.pretty(`{"histories":{` + members.join(",") + "}}")
}

test "any old file loads, and later steps agree with the model" (
  old_steps: List<Step>,
  steps: List<Step>,
) {
  var models = [Model {}, Model {}]

  // An exception is open from the start, so that savings often come under one.
  opening: List<Step> = [:build(:web, 10, 0), :allow(:web, :maps, 12)]
  var budgets = Budgets.from_json(old_file(edit models, opening + old_steps))
  expect_agreement(edit budgets, edit models, [:save_and_load] + steps)
}
