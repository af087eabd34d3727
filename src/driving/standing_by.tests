// When an escort expects the truck, and when it closes its junction.
import tasks
import server/scenarios
import ../plan { Plan }
import ../samples { bay, junction, low_bridge, timed_plan, two_legs_with_junctions }
import ../scenes {
  Team, assign, crash_and_restart, order_in, set_clock, set_up_run, sign_up, with_server,
}

with scenarios

test "an escort is told when to expect the truck at its post, unless the timetable ends sooner" {
  with_server(() => {
    team = set_up_run("ann", two_legs_with_junctions(close_minutes: none))
    (truck, escort) = (team.truck, team.escorts[0])
    set_clock("05:00")
    expect team.timed_order(escort) == "drive_to 1 for 05:20"
    team.hold()
    expect team.timed_order(escort) == "drive_to 1"
    team.lift_hold()

    expect team.report(escort, "reached", 1).is_time_near("truck_expected", 20m)
    expect team.timed_order(escort) == "hold_junction 1 for 05:20"
    expect team.closed(escort, 1) == "409 out_of_turn"
    expect team.planner.get(team.path).is_time_near("vehicles.1.order.truck_expected", 20m)
    team.pull_out(0)
    set_clock("05:10")
    _ = team.reached(truck, 1)
    expect team.timed_order(escort) == "hold_junction 1 for 05:10"

    _ = team.cleared(truck, 1)
    expect team.timed_order(escort) == "reopen_junction 1"
    _ = team.cleared(escort, 1)
    set_clock("06:30")
    _ = team.reached(truck, 2)
    expect team.timed_order(escort) == "overtake 2"
    _ = team.cleared(escort, 2)
    _ = team.reached(escort, 3)
    expect team.timed_order(escort) == "check_bridge 3 for 10:00"
  })
}

// The escort stands by at the first junction, and the truck sets off for it at 05:00.
fn set_off_for_junction() -> Team {
  team = set_up_run("ann", two_legs_with_junctions())
  set_clock("05:00")
  expect team.reached(team.escorts[0], 1) == "stand_by 1"
  expect team.timed_order(team.escorts[0]) == "stand_by 1 for 05:20"
  expect team.closed(team.escorts[0], 1) == "409 out_of_turn"
  team.pull_out(0)
  team
}

test "an escort stands by until the truck is near, and then holds its junction through any delay" {
  with_server(() => {
    team = set_off_for_junction()
    escort = team.escorts[0]
    set_clock("05:14:59")
    expect team.order(escort) == "stand_by 1"
    set_clock("05:15:01")
    expect team.order(escort) == "close_junction 1"
    expect team.closed(escort, 1) == "hold_junction 1" and team.events().ends_with("closed 1")
    expect team.closed(escort, 1) == "409 out_of_turn"

    team.delay(1, 30)
    expect team.timed_order(escort) == "hold_junction 1 for 05:50"
    expect team.reached(team.truck, 1) == "proceed 1"
  })
}

test "a truck that's early waits until its junction is closed" {
  with_server(() => {
    team = set_off_for_junction()
    (truck, escort) = (team.truck, team.escorts[0])
    expect team.cleared(escort, 1) == "drive_to 1" and team.events().ends_with("left_post 1")
    expect team.reached(escort, 1) == "stand_by 1"

    set_clock("05:10")
    expect team.reached(truck, 1) == "hold 1 escorts_not_posted"
    expect team.order(escort) == "close_junction 1"
    expect team.cleared(escort, 1) == "drive_to 1" and team.events().ends_with("left_post 1")
    expect team.reached(escort, 1) == "close_junction 1"
    expect team.order(truck) == "hold 1 escorts_not_posted"
    expect team.closed(truck, 1) == "409 out_of_turn"
    expect team.closed(escort, 1) == "hold_junction 1" and team.order(truck) == "proceed 1"
  })
}

test "a delay sends an escort that hasn't closed back to standing by, through a restart" {
  with_server(() => {
    team = set_off_for_junction()
    escort = team.escorts[0]
    set_clock("05:16")
    expect team.order(escort) == "close_junction 1"
    team.delay(1, 100)
    expect team.timed_order(escort) == "stand_by 1 for 07:00"
    crash_and_restart()
    expect team.timed_order(escort) == "stand_by 1 for 07:00"
    expect team.closed(escort, 1) == "409 out_of_turn"

    set_clock("05:25")
    team.delay(1, 0)
    expect team.timed_order(escort) == "close_junction 1 for 05:25"
  })
}

test "a junction stays open while the truck is held short of it, and needs each escort to close" {
  with_server(() => {
    plan = timed_plan(2, [(low_bridge(), 10), (junction(2), 2), (bay(), 10)])
    team = set_up_run("ann", Plan { ..plan, close_minutes: 15 })
    (truck, first, second) = (team.truck, team.escorts[0], team.escorts[1])
    (relief, other_relief) = (sign_up("relief"), sign_up("other-relief"))
    set_clock("05:00")
    expect team.reached(second, 2) == "stand_by 2"
    expect order_in(team.ask_release()) == "leave 0" and team.order(second) == "stand_by 2"
    _ = team.cleared(truck, 0)
    expect team.order(second) == "close_junction 2"

    set_clock("05:10")
    expect team.reached(truck, 1) == "hold 1 bridge_not_checked"
    expect team.timed_order(second) == "stand_by 2 for 05:12"
    _ = team.reached(first, 1)
    _ = team.measured(first, 1, 450)
    expect team.timetable() == "1 bridge_too_low" and team.timed_order(second) == "stand_by 2"
    _ = team.measured(first, 1, 540)
    expect team.order(second) == "close_junction 2"

    expect team.closed(second, 2) == "hold_junction 2"
    expect team.reached(first, 2) == "close_junction 2"
    _ = team.cleared(truck, 1)
    expect team.reached(truck, 2) == "hold 2 escorts_not_posted"

    // Only the escort that has closed is withdrawn by a change of driver.
    _ = assign(team.planner, team.path, "escort-1", "relief")
    _ = assign(team.planner, team.path, "escort-2", "other-relief")
    expect team.order(relief) == "close_junction 2" and team.order(other_relief) == "drive_to 2"
    log = team.planner.get("{team.path}/log?event=post_withdrawn")
    expect log.int_at("entries.size") == 1 and log.text_at("entries.0.vehicle") == "escort-2"

    _ = team.closed(relief, 2)
    expect team.reached(other_relief, 2) == "close_junction 2"
    expect team.order(truck) == "hold 2 escorts_not_posted"
    _ = team.closed(other_relief, 2)
    expect team.order(truck) == "proceed 2"
  })
}

test "a closing that races a delay either holds the junction, or is refused and leaves it open" {
  with_server(() => {
    team = set_off_for_junction()
    escort = team.escorts[0]
    set_clock("05:16")
    replies = simulate(only: [], () => tasks.map_index(2, i => {
      if i == 0 { return team.closed(escort, 1) }
      team.delay(1, 30)
      ""
    }))

    expect (replies[0], team.order(escort)) is ("hold_junction 1", "hold_junction 1")
      | ("409 out_of_turn", "stand_by 1")
  })
}
