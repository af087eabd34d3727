import server/saved_state
import ./crew { Crew, Driver }
import ./log { Timing }
import ./progress { Progress, Report, Status }
import ./samples { junction, monday, plan_through }

fn escort_report(status: Status) -> Command { :report(:escort(0), Report { point: 1, status }) }

test "a full log refuses more, but lets a confirmation be taken back and the planner cancel" {
  plan = plan_through(1, [junction(1)])
  ann = Driver { member: "ann", name: "Ann", vehicle: :escort(0) }
  var state = State()
  state.add_run("run", Crew { planner: "ann", planner_name: "Ann", drivers: [ann] }, plan)

  entry = Entry { at: monday(), by: "Ann", event: Event { event: :delay, point: 1 } }
  for number in 0..max_entries - 1 { state.entries.insert(("run", number), Private("run", entry)) }

  viewer = access.writer_for(state, saved_state.fake_tx("ann", monday()), "run")
  apply(edit state, viewer, escort_report(:reached), monday())
  apply(edit state, viewer, each(escort_report(:cleared), :withdraw_post(0)), monday())
  expect apply(edit state, viewer, escort_report(:reached), monday()) fails error.Error {
    status: 409,
    ..,
  }

  apply(edit state, viewer, :cancel("too much"), monday())
}
