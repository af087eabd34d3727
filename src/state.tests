// These tests break each rule in `State.rules` on purpose, which the routes never do.
import ./samples { plan_through }

// Returns whether the rules let `user_id` make this edit to a State that has one run.
fn is_allowed(user_id: Str, make_edit: fn(edit State)) -> Bool {
  var before = State {}
  add_run(edit before, "run")
  var after = copy before, tx = saved_state.fake_tx(user_id, Moment.epoch())
  make_edit(edit after)
  saved_state.run_rules(before, after, edit tx)
  tx.broken_rule is none
}

fn add_run(edit state: State, id: Str) { state.plans.insert(id, Private(id, plan_through(1, []))) }

test "a plan is never edited" {
  expect is_allowed("ann", state => add_run(edit state, "other"))
  expect not is_allowed("ann", state => state.plans.put("run", Private("run", plan_through(2, []))))
}
