// How the drivers' routes take reports. The scenes about each kind of order are in driving/.
import tasks
import server/scenarios { move_clock }
import ./plan { Plan }
import ./samples { curfew, junction, london, passing_place, plan_through }
import ./scenes { crash_and_restart, order_in, set_up_run, with_key, with_server }

with scenarios

test "an escort leapfrogs the truck from one junction to the next, through a restart" {
  with_server(() => {
    team = set_up_run("ann", plan_through(1, [junction(1), passing_place(), junction(1)]))
    (truck, escort) = (team.truck, team.escorts[0])
    expect team.order(escort) == "drive_to 1" and team.order(truck) == "ask_release 0"
    team.pull_out(0)

    expect team.reached(truck, 1) == "hold 1 escorts_not_posted"
    expect team.reached(escort, 1) == "hold_junction 1"
    expect team.order(truck) == "proceed 1"
    expect team.cleared(truck, 1) == "drive_to 2"
    expect team.cleared(escort, 1) == "follow"

    crash_and_restart()
    expect team.reached(truck, 2) == "hold 2 escorts_overtaking"
    expect team.order(escort) == "overtake 2"
    expect team.cleared(escort, 2) == "drive_to 3"
    expect team.cleared(truck, 2) == "drive_to 3"

    shown = team.planner.get(team.path)
    expect shown.text_at("vehicles.0.order.order") == "drive_to"
    expect shown.json_at("vehicles.1.posts") == "[3]"
  })
}

test "a retry gets the order as it is now, and not as it was" {
  with_server(() => {
    team = set_up_run("ann", Plan {
      ..plan_through(0, []),
      forbidden: london([curfew([:mon], "09:30", "11:00")]),
    })

    ask = with_key(team.truck, "k").new_request("POST", "{team.path}/release", "")
    expect order_in(ask.send()) == "leave 0"
    move_clock(1h)
    expect order_in(ask.send()) == "hold 0 forbidden_hours"
  })
}

test "only drivers report, and only the truck's asks for release" {
  with_server(() => {
    team = set_up_run("ann", plan_through(1, [junction(1)]))
    expect team.reached(team.planner, 1) == "403 not_driver"
    expect team.reached(team.truck, 1) == "409 out_of_turn"
    expect team.reached(team.escorts[0], 99) == "409 out_of_turn"
    expect order_in(team.escorts[0].post("{team.path}/release", "")) == "403 not_truck_driver"
  })
}

test "drivers who report at the same time are all counted, and each only once" {
  with_server(() => {
    team = set_up_run("ann", plan_through(2, [junction(2)]))
    team.pull_out(0)
    drivers = [team.truck, team.escorts[0], team.escorts[1], team.escorts[1]]
    replies = simulate(only: [], () => tasks.map_index(4, i => team.reached(drivers[i], 1)))
    expect replies.count(reply => reply == "409 out_of_turn") == 1
    expect team.order(team.truck) == "proceed 1"
  })
}

// This runs many times, with a crash, a power loss, a full disk or a failed sync at each write.
test "whatever fails, a report that was answered is kept, and a retry isn't taken for another" {
  with_server(() => {
    team = set_up_run("ann", plan_through(2, [junction(2)]))
    drivers = team.escorts.map(escort => with_key(escort, "k"))
    replies = simulate(() => tasks.map_index(2, i => team.report(drivers[i], "reached", 1)))
    for i, reply in replies {
      if reply.end is :status(200) { expect team.order(team.escorts[i]) == "hold_junction 1" }
    }

    for driver in drivers { expect team.reached(driver, 1) == "hold_junction 1" }
    expect team.events() == "reached 1, reached 1"
  })
}
