// What `apply` still takes once a log is full, by the rules in full_log.stet.
import server/saved_state
import ./crew { Crew, Driver }
import ./full_log { max_entries }
import ./log { Event }
import ./plan { Centimeters, Plan }
import ./progress { Report, Status }
import ./samples { junction, low_bridge, monday, plan_through }

fn escort_report(status: Status) -> Command { :report(:escort(0), Report { point: 1, status }) }

fn truck_report(status: Status, point: Size) -> Command {
  :report(:truck, Report { point, status })
}

fn measurement(headroom_cm: Centimeters) -> Command {
  :report(:escort(0), Report { point: 1, status: :cleared, headroom_cm, has_key: true })
}

// Ann plans the run and drives its truck, and Bo drives its escort if it has one.
fn state_with_run(plan: Plan) -> State {
  var drivers: List<Driver> = [Driver { member: "ann", name: "Ann", vehicle: :truck }]
  if plan.escorts > 0 {
    drivers.push(Driver { member: "bo", name: "Bo", vehicle: :escort(0) })
  }

  var state = State()
  state.add_run("run", Crew { planner: "ann", planner_name: "Ann", drivers }, plan)
  state
}

fn send(edit state: State, member: Str, command: Command) {
  var tx = saved_state.fake_tx(member, monday())
  apply(edit state, access.writer_for(state, tx, "run"), command, edit tx)
}

fn fill_log(edit state: State, size: Int) {
  entry = Entry { at: monday(), by: "Ann", event: Event { event: :delay, point: 1 } }
  for number in state.entries.count_under("run")..size {
    state.entries.insert(("run", number), Private("run", entry))
  }
}

test "a log at its last limit still lets a confirmation be taken back, and the planner cancel" {
  var state = state_with_run(plan_through(1, [junction(1)]))
  fill_log(edit state, 2 * max_entries - 1)
  send(edit state, "bo", escort_report(:reached))
  (member, taking_back) = each(("bo", escort_report(:cleared)), ("ann", Command.withdraw_post(0)))
  send(edit state, member, taking_back)
  expect send(edit state, "bo", escort_report(:reached)) fails error.Error { status: 409, .. }
  send(edit state, "ann", :cancel("too much"))
}

test "a log at its last limit still lets a bridge be corrected to too low, but only once" {
  var state = state_with_run(plan_through(1, [low_bridge()]))
  send(edit state, "bo", escort_report(:reached))
  send(edit state, "bo", measurement(540))

  fill_log(edit state, 2 * max_entries)
  expect send(edit state, "bo", measurement(481)) fails error.Error { status: 409, .. }
  send(edit state, "bo", measurement(480))
  expect send(edit state, "bo", measurement(each(480, 481))) fails error.Error { status: 409, .. }
}

test "a truck that's on the road when the log fills up still gets to its bay" {
  var state = state_with_run(plan_through(1, [junction(1)]))
  send(edit state, "ann", :ask_release)
  send(edit state, "ann", truck_report(:cleared, 0))
  fill_log(edit state, max_entries)

  send(edit state, "ann", truck_report(:reached, 1))
  send(edit state, "bo", escort_report(:reached))
  send(edit state, "ann", truck_report(:cleared, 1))
  send(edit state, "ann", truck_report(:reached, 2))
}

test "a log at its last limit still lets the truck stay out, but not try again" {
  var state = state_with_run(plan_through(1, [junction(1)]))
  send(edit state, "ann", :ask_release)
  send(edit state, "ann", truck_report(:cleared, 0))
  send(edit state, "bo", escort_report(:reached))
  fill_log(edit state, 2 * max_entries)

  send(edit state, "ann", truck_report(:reached, 1))
  send(edit state, "ann", truck_report(:stayed_out, 1))
  expect send(edit state, "ann", truck_report(:reached, 1)) fails error.Error { status: 409, .. }
  send(edit state, "ann", :cancel("broken down"))
}

test "a released truck doesn't set off once its log is too full for a hold or a delay" {
  var state = state_with_run(plan_through(0, []))
  send(edit state, "ann", :ask_release)
  fill_log(edit state, max_entries)

  command: Command = each(:hold("high winds"), :ask_release, truck_report(:cleared, 0))
  expect send(edit state, "ann", command) fails error.Error { status: 409, .. }
}
