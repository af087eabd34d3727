// Keeping the truck in its bay until a bridge that's marked check_first is measured.
import json
import tasks
import server/scenarios
import ../plan { Plan }
import ../samples {
  bay, junction_then_marked_bridge, low_bridge, marked_bridge, one_marked_bridge, plan_through,
  timed_plan,
}
import ../scenes {
  assign, crash_and_restart, order_in, set_clock, set_up_run, sign_up, with_server,
}

with scenarios

test "the truck stays in its bay until a marked bridge is measured, through a restart" {
  with_server(() => {
    team = set_up_run("ann", junction_then_marked_bridge())
    (truck, checker) = (team.truck, team.escorts[1])
    set_clock("05:00")
    held = team.poll(truck)
    expect order_in(held) == "hold 0 bridge_not_checked" and team.events() == ""
    expect held.text_at("text") == "Bay: Stay in the bay. Rail bridge hasn't been checked."
    expect order_in(team.ask_release()) == "hold 0 bridge_not_checked" and team.events() == "held 0"
    expect team.cleared(truck, 0) == "409 truck_is_held"

    expect team.reached(checker, 2) == "check_bridge 2"
    expect team.order(truck) == "hold 0 bridge_not_checked"
    crash_and_restart()
    expect team.order(truck) == "hold 0 bridge_not_checked"

    set_clock("05:08")
    _ = team.measured(checker, 2, 520)
    ended = team.planner.get("{team.path}/log?event=hold_ended")
    expect ended.int_at("entries.0.seconds") == 480
    expect ended.text_at("entries.0.reason") == "bridge_not_checked"
    expect team.order(truck) == "ask_release 0"
    team.pull_out(0)
  })
}

test "a marked bridge that's too low, or is corrected to that, holds the truck as any other does" {
  with_server(() => {
    team = set_up_run("ann", junction_then_marked_bridge())
    checker = team.escorts[1]
    set_clock("05:00")
    _ = team.reached(checker, 2)
    _ = team.measured(checker, 2, 480)
    expect team.order(team.truck) == "hold 0 bridge_too_low"
    _ = team.measured(checker, 2, 481)
    expect order_in(team.ask_release()) == "leave 0"
    _ = team.measured(checker, 2, 470)
    expect team.order(team.truck) == "hold 0 bridge_too_low"
  })
}

test "the timetable ignores the wait for a marked bridge" {
  with_server(() => {
    team = set_up_run("ann", junction_then_marked_bridge())
    set_clock("05:00")
    expect team.timetable() == "0 leaves 05:00, 1 05:10, 2 05:20, 3 05:30"
    expect team.timed_order(team.escorts[1]) == "drive_to 2 for 05:20"
  })
}

test "the planner's hold and forbidden hours come before a marked bridge" {
  with_server(() => {
    team = set_up_run("ann", junction_then_marked_bridge())
    set_clock("05:00")
    team.hold()
    expect team.order(team.truck) == "hold 0 planner"
    team.lift_hold()
    expect team.order(team.truck) == "hold 0 bridge_not_checked"

    set_clock("06:29:59.990")  // A request takes time. progress.tests tries 06:30 exactly.
    held = team.poll(team.truck)
    expect order_in(held) == "hold 0 bridge_not_checked" and not held.contains("next_opening")
    set_clock("06:31")
    expect team.order(team.truck) == "hold 0 forbidden_hours"
    expect team.poll(team.truck).text_at("next_opening") == "2027-03-01T09:30:00.000Z"
    set_clock("09:30")
    expect team.order(team.truck) == "hold 0 bridge_not_checked"
  })
}

test "only the marked bridges on its own leg hold the truck, and it's told of the nearest" {
  with_server(() => {
    team = set_up_run("ann", timed_plan(1, [
      (bay(), 10),
      (marked_bridge("Canal"), 5),
      (marked_bridge("Viaduct"), 5),
      (low_bridge(), 5),
      (bay(), 5),
    ]))

    (truck, escort) = (team.truck, team.escorts[0])
    set_clock("05:00")
    team.pull_out(0)
    expect team.reached(truck, 1) == "hold 1 bridge_not_checked"
    for (bridge, name) in [(2, "Canal"), (3, "Viaduct")] {
      expect team.poll(truck).text_at("text") == "Bay: Stay in the bay. {name} hasn't been checked."
      _ = team.reached(escort, bridge)
      _ = team.measured(escort, bridge, 520)
    }

    team.pull_out(1)
    expect team.events()
      == "released 0, cleared 0, reached 1, held 1, reached 2, measured 2, "
        + "reached 3, measured 3, hold_ended 1, released 1, cleared 1"

    for bridge in [2, 3] {
      expect team.reached(truck, bridge) == "proceed {bridge}"
      _ = team.cleared(truck, bridge)
    }

    held = team.report(truck, "reached", 4)
    expect order_in(held) == "hold 4 bridge_not_checked"
    expect held.text_at("text") == "Bridge: Stop short of the bridge. It hasn't been checked."
  })
}

test "an escort that starts behind overtakes in the bay, and then measures the marked bridge" {
  with_server(() => {
    var plan = Plan { ..one_marked_bridge(), escorts_behind: 1 }
    plan.route[0].passing = true
    team = set_up_run("ann", plan)
    (truck, escort) = (team.truck, team.escorts[0])
    set_clock("05:00")
    expect team.order(truck) == "hold 0 escorts_overtaking"
    expect team.cleared(escort, 0) == "drive_to 1"
    expect team.order(truck) == "hold 0 bridge_not_checked"
    _ = team.reached(escort, 1)
    _ = team.measured(escort, 1, 520)
    expect team.order(truck) == "ask_release 0"
  })
}

test "a bridge whose check_first is false or left out doesn't keep the truck in its bay" {
  with_server(() => {
    ann = sign_up("ann")
    set_clock("05:00")
    for mark in [`,"check_first":false`, ""] {
      plan = json.encode(junction_then_marked_bridge()).replace(`,"check_first":true`, mark)
      path = "/runs/{ann.post("/runs", plan).text_at("id")}"
      _ = assign(ann, path, "truck", "ann")
      expect order_in(ann.post("{path}/release", "")) == "leave 0"
    }
  })
}

test "a request to leave that races a marked bridge's measurement is only granted after it" {
  with_server(() => {
    team = set_up_run("ann", plan_through(1, [marked_bridge()]))
    _ = team.reached(team.escorts[0], 1)
    _ = simulate(only: [], () => tasks.map_index(2, i => {
      if i == 0 { team.measured(team.escorts[0], 1, 520) } else { order_in(team.ask_release()) }
    }))

    expect (team.events(), team.order(team.truck)) is (
      "reached 1, measured 1, released 0",
      "leave 0",
    ) | ("reached 1, held 0, measured 1, hold_ended 0", "ask_release 0")
  })
}
