// These tests break each rule in `State.rules` on purpose, which the routes never do.
import ./samples { plan_through }

// Returns whether the rules let `user_id` make this edit to a State that has one run.
fn is_allowed(user_id: Str, entries: Int = 1, make_edit: fn(edit State)) -> Bool {
  var before = State {}
  add_run(edit before, "run")
  for number in 1..entries { before.entries.insert(("run", number), entry("run", :late)) }
  var after = copy before, tx = saved_state.fake_tx(user_id, Moment.epoch())
  make_edit(edit after)
  saved_state.run_rules(before, after, edit tx)
  tx.broken_rule is none
}

fn entry(run: Str, event: log.Kind) -> Private<Entry> {
  Private(run, Entry { at: Moment.epoch(), by: "Ann", event: log.Event { event, point: 0 } })
}

fn add_run(edit state: State, id: Str) {
  state.crews.insert(id, Crew { planner: "ann", planner_name: "Ann" })
  state.entries.insert((id, 0), entry(id, :held))
  state.plans.insert(id, Private(id, plan_through(1, [])))
}

test "only a run's planner changes its crew" {
  expect is_allowed("ann", state => state.remove_run("run", Moment.epoch()))
  expect not is_allowed("bo", state => state.remove_run("run", Moment.epoch()))
  expect not is_allowed("bo", state => state.crews.put("run", Crew {
    planner: "bo",
    planner_name: "Bo",
  }))

  expect not is_allowed("bo", state => add_run(edit state, "other"))
}

test "a planner has at most 1,000 runs" {
  expect is_allowed("ann", state => for i in 1..1_000 { add_run(edit state, "{i}") })
  expect not is_allowed("ann", state => for i in 1..1_001 { add_run(edit state, "{i}") })
}

test "a plan is never edited" {
  expect is_allowed("ann", state => add_run(edit state, "other"))
  expect not is_allowed("ann", state => state.plans.put("run", Private("run", plan_through(2, []))))
}

test "only a run's crew moves it on" {
  start = Private("run", Progress(plan_through(1, [])))
  expect is_allowed("ann", state => state.progress.put("run", start))
  expect not is_allowed("bo", state => state.progress.put("run", start))
}

test "a run's log only grows" {
  expect is_allowed("ann", state => state.entries.put(("run", 1), entry("run", :late)))
  expect not is_allowed("ann", state => state.entries.put(("run", 0), entry("run", :late)))
  expect not is_allowed("ann", state => state.entries.remove(("run", 0)))
}

test "a deleted run leaves no rows, and takes no others with it" {
  var state = State {}
  for id in ["run", "run2"] { add_run(edit state, id) }
  state.remove_run("run", Moment.epoch())
  expect state.entries.all().keys() == [("run2", 0)] and state.plans.all().keys() == ["run2"]
  expect is_allowed("ann", edited => edited.remove_run("run", Moment.epoch()))
}

test "a long log is removed a little at a time, and isn't forgotten" {
  expect is_allowed("ann", entries: 101, state => state.remove_run("run", Moment.epoch()))
  expect not is_allowed("ann", entries: 101, state => {
    state.remove_run("run", Moment.epoch())
    state.trim_log("run", Moment.epoch())
  })

  expect not is_allowed("ann", entries: 101, state => {
    state.remove_run("run", Moment.epoch())
    state.trims.remove("run")
  })
}
