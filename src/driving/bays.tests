// Holding the truck in a bay, even once it has reported clearing it.
import server/scenarios { Reply, move_clock }
import ../plan { Plan }
import ../samples {
  bay, curfew, junction, london, low_bridge, marked_bridge, plan_through, timed_plan,
}
import ../scenes {
  crash_and_restart, measure_marked_bridge, order_in, set_clock, set_up_run, with_key, with_server,
}

with scenarios

test "a truck that's held for forbidden hours is told when it can go" {
  with_server(() => {
    forbidden = london([curfew([:mon], "09:05", "10:00")])
    team = set_up_run("ann", Plan { ..plan_through(0, []), forbidden })
    held = team.ask_release()
    expect order_in(held) == "hold 0 forbidden_hours"
    expect held.text_at("next_opening") == "2027-03-01T10:00:00.000Z"
    expect team.cleared(team.truck, 0) == "409 truck_is_held"

    move_clock(1h)
    expect team.ask_release().is_time_near("leave_by", 10m)
  })
}

test "a gap that's exactly as long as the leg isn't an opening" {
  with_server(() => {
    forbidden = london([curfew([:mon], "09:05", "10:00"), curfew([:mon], "10:10", "11:00")])
    team = set_up_run("ann", Plan { ..plan_through(0, []), forbidden })
    expect team.ask_release().text_at("next_opening") == "2027-03-01T11:00:00.000Z"
  })
}

test "a delay holds the truck, however long the others are" {
  with_server(() => {
    forbidden = london([curfew([:mon], "09:30", "11:00")])
    team = set_up_run("ann", Plan { ..plan_through(1, [bay()]), forbidden })
    delays = "{team.path}/delays"
    expect team.planner.post(delays, `{"point":2,"minutes":1440,"note":"flood"}`).status() == 204
    _ = team.escorts[0].post(delays, `{"point":1,"minutes":45,"note":"roadworks"}`)
    expect order_in(team.ask_release()) == "hold 0 forbidden_hours"
  })
}

test "the reasons for a hold in a bay come in order" {
  with_server(() => {
    var plan =
      timed_plan(2, [(low_bridge(), 10), (marked_bridge(), 10), (junction(2), 10), (bay(), 10)])
    plan.route[0].passing = true
    team = set_up_run("ann", Plan { ..plan, escorts_behind: 1 })
    (truck, first, second) = (team.truck, team.escorts[0], team.escorts[1])
    set_clock("08:00")
    team.hold()
    _ = team.reached(first, 1)
    _ = team.measured(first, 1, 450)
    expect team.order(truck) == "hold 0 escorts_overtaking"
    expect team.timetable() == "0 bridge_too_low"

    _ = team.cleared(second, 0)
    expect team.order(truck) == "hold 0 bridge_too_low"
    _ = team.measured(first, 1, 520)
    expect team.order(truck) == "hold 0 planner"
    team.lift_hold()
    expect team.order(truck) == "hold 0 forbidden_hours"
    set_clock("09:30")
    expect team.order(truck) == "hold 0 bridge_not_checked"
    expect not team.events().contains("held")  // The truck never asked for release.
  })
}

// An order with any time to leave by, as in "drive_to 1 by 05:00, stay".
fn way_out(reply: Reply) -> Text {
  var words = order_in(reply)
  if reply.body.contains(`"leave_by":`) { words += " by {reply.text_at("leave_by")[11..16]}" }
  if reply.text_at("text").contains("If you're still in the last bay, stay there") {
    words += ", stay"
  }

  words
}

test "a driver whose answer was lost isn't sent out of the bay once it's too late" {
  with_server(() => {
    forbidden = london([curfew([:mon], "09:30", "11:00")])
    team = set_up_run("ann", Plan { ..plan_through(0, []), forbidden })
    truck = with_key(team.truck, "k")
    _ = team.ask_release()
    _ = team.report(truck, "cleared", 0)

    move_clock(1h)
    for answer in [team.report(truck, "cleared", 0), team.poll(team.truck)] {
      expect answer.text_at("text").starts_with("Bay: If you're still in the last bay, stay there")
      expect answer.text_at("leave_by") == "2027-03-01T09:20:00.000Z"
    }
  })
}

test "a driver whose answer was lost isn't sent out of the bay toward a bridge that's too low" {
  with_server(() => {
    team = measure_marked_bridge(520)
    truck = with_key(team.truck, "k1")
    _ = team.ask_release()
    expect way_out(team.report(truck, "cleared", 0)) == "drive_to 1 by 06:40"

    set_clock("05:01")
    _ = team.measured(team.escorts[0], 1, 450)
    for _ in 0..2 {
      expect way_out(team.poll(team.truck)) == "drive_to 1 by 05:00, stay"
      expect way_out(team.report(truck, "cleared", 0)) == "drive_to 1 by 05:00, stay"
      crash_and_restart()
    }

    expect team.reached(team.truck, 1) == "hold 1 bridge_too_low"
  })
}

test "the planner's hold and a delay move the time to leave by, but only out of a bay" {
  with_server(() => {
    team = measure_marked_bridge(520)
    truck = team.truck
    team.pull_out(0)
    set_clock("05:01")
    team.hold()
    expect way_out(team.poll(truck)) == "drive_to 1 by 05:00, stay"
    expect team.timetable() == "1 05:10, 2 05:20"
    team.lift_hold()
    expect way_out(team.poll(truck)) == "drive_to 1 by 06:40"

    for (minutes, told) in [(30, "06:10"), (120, "04:40, stay"), (0, "06:40")] {
      team.delay(2, minutes)
      expect way_out(team.poll(truck)) == "drive_to 1 by {told}"
    }

    _ = team.reached(truck, 1)
    _ = team.cleared(truck, 1)
    team.hold()
    expect way_out(team.poll(truck)) == "drive_to 2"
  })
}

test "a truck that stayed out of the junction after a bay has its time to leave by again" {
  with_server(() => {
    plan = timed_plan(2, [(junction(1), 10), (bay(), 10), (low_bridge(), 10), (bay(), 10)])
    team = set_up_run("ann", plan)
    (truck, checker) = (team.truck, team.escorts[1])
    set_clock("05:00")
    _ = team.reached(team.escorts[0], 1)
    team.pull_out(0)
    set_clock("05:10")
    _ = team.reached(truck, 1)
    expect way_out(team.report(truck, "stayed_out", 1)) == "drive_to 1 by 06:40"

    _ = team.reached(checker, 3)
    expect team.measured(checker, 3, 450) == "check_bridge 3"
    expect way_out(team.poll(truck)) == "drive_to 1 by 05:00, stay"
    expect team.timetable() == "1 05:10, 2 05:20 bridge_too_low"
    expect team.reached(truck, 1) == "proceed 1"
  })
}
