// Which refusal is given where several apply, and what each refusal and load error says.

import ratchet { Budgets, Exception, Refusal, Renaming, Retirement, Withdrawal }
import ./helpers { anns_exception, anns_renaming, anns_retirement, bos_withdrawal, start }

test "where several refusals apply, the same one is always given, and nothing changes" {
  var budgets = start()
  budgets.retire("b", anns_retirement)
  saved = budgets.to_json()

  by_nobody = Exception { ..anns_exception(1100), person: "" }
  expect budgets.record_exception("x", by_nobody) fails :unknown_component
  all_wrong = Exception { person: "", reason: "", limit: 5 }
  expect budgets.record_exception("a", all_wrong) fails :blank_person

  withdrawal = Withdrawal { ..bos_withdrawal, reason: "" }
  expect budgets.withdraw_exception("a", withdrawal) fails :blank_reason
  expect budgets.retire("b", Retirement { ..anns_retirement, reason: "" }) fails :blank_reason
  expect budgets.rename("a", "b", Renaming { ..anns_renaming, person: "" }) fails :blank_person
  expect budgets.rename("b", "a", anns_renaming) fails :already_retired
  expect budgets.to_json() == saved
}

fn refusal_text(refusal: Refusal) -> Text { "{refusal}" }

test refusal_text {
  :unknown_component         => "the component has never been built"
  :blank_person              => "the person is blank"
  :blank_reason              => "the reason is blank"
  :limit_not_above_budget    => "the limit isn't above the component's budget"
  :no_open_exception         => "the component has no open exception"
  :already_retired           => "the component is already retired"
  :new_name_in_use           => "the new name has a budget and isn't retired"
  :new_name_has_lower_budget => "the new name was retired with a lower budget, and no exception for it allows this one"
  :already_recorded          => "the exception is already recorded"
}

fn load_error_text(source: Str) -> Text? {
  _ = Budgets.from_json(source) catch e { return "{e}" }
  none
}

test "a load error says what's wrong, and where" {
  saved = start().to_json()
  expect load_error_text(`{"histories":{"web":[]}}`) == "web has no history"
  expect load_error_text(saved.replace("1020", "1021")) == "entry 0 of a's history breaks the rules"
  expect load_error_text(saved.replace(`"old_entries": {}`, `"old_entries": {"a": 2}`))
    == "the saved budgets are malformed: a has too many old entries"
}
