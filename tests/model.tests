// Compares the package, as a user sees it, with a plain model that's written from NOTES.md.

import ratchet { Advice, Budgets, Exception, Withdrawal }

// Few names and small numbers, so that steps often meet and often tie.
type Name = web | cli
type Small = Int where 0 <= it <= 12

type Step =
  | build(Name, size: Small, headroom: Small)
  | doubted_build(Name, size: Small)
  | allow(Name, limit: Small)
  | withdraw(Name)
  | save_and_load

data Model { budget: Int? = none, limit: Int? = none, entries: Int = 0 }

// Returns whether the build passes. A build that's in doubt has no headroom.
fn Model.build(edit self, size: Int, headroom: Int?) -> Bool {
  @entries += 1
  roomy = size + (headroom else 0)
  match (@budget, @limit) {
    (none, _) => @budget = roomy
    (some(budget), _) if size <= budget => if headroom is not none and roomy < budget {
      @budget = roomy
      @limit = @limit.map(limit => limit - (budget - roomy))
    }
    (_, some(limit)) if size <= limit => {
      @budget = min(limit, roomy)
      @limit = none
    }
    else => return false
  }

  true
}

fn Model.allow(edit self, limit: Int) -> Bool {
  if not (@budget is some(budget) and limit > budget) { return false }
  @limit = limit
  @entries += 1
  true
}

fn Model.withdraw(edit self) -> Bool {
  if @limit.take() is none { return false }
  @entries += 1
  true
}

fn allow(edit budgets: Budgets, name: Name, limit: Size) -> Bool {
  exception = Exception { person: "Ann", reason: "maps", limit }
  budgets.record_exception(name.name, exception) catch _ { return false }
  true
}

fn withdraw(edit budgets: Budgets, name: Name) -> Bool {
  withdrawal = Withdrawal { person: "Bo", reason: "dropped" }
  budgets.withdraw_exception(name.name, withdrawal) catch _ { return false }
  true
}

fn build(edit budgets: Budgets, name: Name, size: Size, advice: Advice) -> Bool {
  budgets.evaluate(name.name, "b", size, _ => advice).passed()
}

test "any steps agree with the model, and only add to the history" (steps: List<Step>) {
  var budgets = Budgets.new(), models = [Model {}, Model {}]
  for step in steps {
    before = copy budgets
    match step {
      :build(name, size, headroom) => {
        expected = models[Int(name)].build(size, headroom)
        expect build(edit budgets, name, size, :headroom(headroom)) == expected
      }
      :doubted_build(name, size) => {
        expected = models[Int(name)].build(size, none)
        expect build(edit budgets, name, size, :suspicious("odd")) == expected
      }
      :allow(name, limit) =>
        expect allow(edit budgets, name, limit) == models[Int(name)].allow(limit)
      :withdraw(name) => expect withdraw(edit budgets, name) == models[Int(name)].withdraw()
      :save_and_load => budgets = Budgets.from_json(budgets.to_json())
    }

    for name in Name.all {
      model = models[Int(name)]
      history = budgets.history(name.name)
      earlier = before.history(name.name)
      expect budgets.budget(name.name) == model.budget
      expect budgets.open_exception(name.name)?.limit == model.limit
      expect history.size == model.entries and history[..earlier.size] == earlier
    }
  }
}
