// The budgets and the people's decisions that tests of several subjects start from.

import ratchet { Budgets, Exception, Refusal, Renaming, Report, Retirement, Withdrawal }

// Judges a whole build by the default policy.
pub fn judge(edit budgets: Budgets, build: Str, take sizes: List<(Text, Size)>) -> Report {
  budgets.evaluate_build(build, Map.of_pairs(sizes))
}

pub fn start() -> Budgets {
  var budgets = Budgets.new()
  expect judge(edit budgets, "b1", [("a", 1000), ("b", 2000)]).passed
  expect budgets.budget("a") == 1020 and budgets.budget("b") == 2040
  budgets
}

// Ann's exception lets a's budget of 1,020 grow by 80 bytes.
pub fn start_with_exception() -> Budgets {
  var budgets = start()
  budgets.record_exception("a", anns_exception(1100))
  budgets
}

pub fn reloaded(budgets: Budgets) -> Budgets { Budgets.from_json(budgets.to_json()) }

pub fn anns_exception(limit: Size) -> Exception {
  Exception { person: "Ann", reason: "Maps", limit }
}

pub fn bos_exception(limit: Size) -> Exception {
  Exception { person: "Bo", reason: "Fonts", limit }
}

pub const bos_withdrawal = Withdrawal { person: "Bo", reason: "Dropped" }
pub const anns_retirement = Retirement { person: "Ann", reason: "Merged" }
pub const anns_renaming = Renaming { person: "Ann", reason: "New bundler" }

// What a policy fails with.
pub data NoOpinion {}

pub fn expect_exception_refused(
  edit budgets: Budgets,
  name: Str,
  exception: Exception,
  refusal: Refusal,
) {
  before = copy budgets
  expect budgets.record_exception(name, exception) fails refusal
  expect budgets == before and budgets.to_json() == before.to_json()
}
