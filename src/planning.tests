import json
import tasks
import server/scenarios { becomes_true, kill, start, stored_rows }
import ./plan { Plan, Point }
import ./samples {
  bay, junction, junction_then_marked_bridge, low_bridge, marked_bridge, passing_bay, passing_place,
  plan_through,
}
import ./scenes { Team, assign, high_winds, order_in, set_up_run, sign_up, with_server }

with scenarios

test "the planner's hold stops the truck at its next bay, and not on the road" {
  with_server(() => {
    team = set_up_run("ann", plan_through(1, [junction(1), bay()]))
    team.pull_out(0)
    expect team.truck.put("{team.path}/hold", high_winds).status() == 403
    team.hold()

    _ = team.reached(team.escorts[0], 1)
    expect team.reached(team.truck, 1) == "proceed 1"
    _ = team.cleared(team.truck, 1)
    expect team.reached(team.truck, 2) == "hold 2 planner"
    expect order_in(team.ask_release()) == "hold 2 planner"

    expect team.truck.delete("{team.path}/hold").status() == 403
    team.lift_hold()
    team.pull_out(2)
    expect team.events()
      .ends_with("held 2, planner_hold_lifted 2, hold_ended 2, released 2, cleared 2")
  })
}

test "a run can't be canceled while the truck may be in a junction" {
  with_server(() => {
    team = set_up_run("ann", plan_through(1, [junction(1)]))
    team.pull_out(0)
    _ = team.reached(team.truck, 1)
    _ = team.reached(team.escorts[0], 1)
    expect order_in(team.cancel()) == "409 truck_in_junction"

    _ = team.cleared(team.truck, 1)
    expect team.truck.post("{team.path}/cancel", high_winds).status() == 403
    expect team.cancel().status() == 204
    expect team.order(team.truck) == "stand_down" and team.order(team.escorts[0]) == "stand_down"
    expect team.reached(team.truck, 2) == "409 run_is_over"
    expect team.planner.get(team.path).text_at("status") == "canceled"
  })
}

test "the planner can delete a run once it's over" {
  with_server(() => {
    team = set_up_run("ann", plan_through(0, []))
    team.pull_out(0)
    expect order_in(team.planner.delete(team.path)) == "409 run_is_active"

    _ = team.reached(team.truck, 1)
    expect order_in(team.ask_release()) == "409 run_is_over"
    expect team.truck.delete(team.path).status() == 403
    expect team.planner.delete(team.path).status() == 204
    expect team.poll(team.truck).status() == 404
    expect team.planner.get("/runs").int_at("runs.size") == 0
  })
}

test "one person can't confirm two posts by changing cars" {
  with_server(() => {
    team = set_up_run("ann", plan_through(2, [junction(2)]))
    (truck, first, second) = (team.truck, team.escorts[0], team.escorts[1])
    team.pull_out(0)
    _ = team.reached(truck, 1)
    expect team.reached(first, 1) == "hold_junction 1"

    expect team.planner.delete("{team.path}/drivers/escort-1").status() == 204
    expect assign(team.planner, team.path, "escort-2", "ann-escort-1").status() == 204
    expect team.reached(first, 1) == "hold_junction 1"
    expect team.order(truck) == "hold 1 escorts_not_posted"
    expect team.events().ends_with("held 1, reached 1, post_withdrawn 1, reached 1")

    expect assign(team.planner, team.path, "escort-1", "ann-escort-2").status() == 204
    expect team.reached(second, 1) == "hold_junction 1" and team.order(truck) == "proceed 1"
  })
}

test "an escort's new driver has to confirm its junction again, but the same one doesn't" {
  with_server(() => {
    team = set_up_run("ann", plan_through(1, [junction(1)]))
    _ = team.reached(team.escorts[0], 1)
    expect assign(team.planner, team.path, "escort-1", "ann-escort-1").status() == 204
    expect assign(team.planner, team.path, "escort-1", "ann-truck").status() == 409
    expect team.order(team.escorts[0]) == "hold_junction 1"

    expect assign(team.planner, team.path, "escort-1", "ann").status() == 204
    expect team.order(team.planner) == "drive_to 1"
    entry = team.planner.get("{team.path}/log?event=post_withdrawn")
    expect entry.text_at("entries.0.vehicle") == "escort-1"
    expect entry.text_at("entries.0.by") == "ann"
  })
}

test "a change of driver doesn't undo a bridge's measurement" {
  with_server(() => {
    team = set_up_run("ann", plan_through(1, [low_bridge()]))
    _ = team.reached(team.escorts[0], 1)
    _ = team.measured(team.escorts[0], 1, 470)
    expect assign(team.planner, team.path, "escort-1", "ann").status() == 204
    expect team.order(team.planner) == "check_bridge 1"
    expect team.order(team.truck) == "hold 0 bridge_too_low"
  })
}

test "an escort's new driver can correct its bridge, until the run is canceled" {
  with_server(() => {
    team = set_up_run("ann", plan_through(1, [low_bridge()]))
    _ = team.reached(team.escorts[0], 1)
    _ = team.measured(team.escorts[0], 1, 540)
    expect assign(team.planner, team.path, "escort-1", "ann").status() == 204
    expect team.cleared(team.planner, 1) == "409 out_of_turn"
    expect team.measured(team.planner, 1, 450) == "lead"
    expect team.order(team.truck) == "hold 0 bridge_too_low"

    expect team.cancel().status() == 204
    expect team.measured(team.planner, 1, 540) == "409 run_is_over"
  })
}

test "the driver who guards a junction stays while the truck may be in it" {
  with_server(() => {
    team = set_up_run("ann", plan_through(2, [junction(1), junction(1)]))
    team.pull_out(0)
    for i, escort in team.escorts { _ = team.reached(escort, i + 1) }
    expect team.reached(team.truck, 1) == "proceed 1"

    guard = "{team.path}/drivers/escort-1"
    expect order_in(team.planner.delete(guard)) == "409 truck_in_junction"
    expect order_in(assign(team.planner, team.path, "escort-1", "ann")) == "409 truck_in_junction"
    expect team.planner.delete("{team.path}/drivers/escort-2").status() == 204

    _ = team.cleared(team.truck, 1)
    expect team.planner.delete(guard).status() == 204
    expect team.reached(team.truck, 2) == "hold 2 escorts_not_posted"
  })
}

test "a driver who's removed as they confirm a junction either guards it or doesn't count" {
  with_server(() => {
    team = set_up_run("ann", plan_through(1, [junction(1)]))
    team.pull_out(0)
    replies = simulate(only: [], () => tasks.map_index(3, i => match i {
      0 => team.planner.delete("{team.path}/drivers/escort-1")
      1 => team.report(team.escorts[0], "reached", 1)
      else => team.report(team.truck, "reached", 1)
    }))

    if replies[0].status() == 204 {
      expect team.order(team.truck) == "hold 1 escorts_not_posted"
      expect order_in(replies[2]) == "hold 1 escorts_not_posted"
    } else {
      expect order_in(replies[0]) == "409 truck_in_junction"
      expect team.order(team.escorts[0]) == "hold_junction 1"
    }
  })
}

test "an escort that starts behind the truck follows it to a passing place" {
  with_server(() => {
    plan = Plan { ..plan_through(1, [passing_place(), junction(1)]), escorts_behind: 1 }
    team = set_up_run("ann", plan)
    escort = team.escorts[0]
    expect team.planner.get("{team.path}/plan").int_at("escorts_behind") == 1
    expect team.order(escort) == "follow"
    expect team.reached(escort, 2) == "409 out_of_turn"

    team.pull_out(0)
    expect team.reached(team.truck, 1) == "hold 1 escorts_overtaking"
    expect team.order(escort) == "overtake 1"
    expect team.cleared(escort, 1) == "drive_to 2"
  })
}

test "an escort that starts behind can only overtake in the first bay if that's a passing place" {
  with_server(() => {
    var plan = Plan { ..plan_through(1, [junction(1)]), escorts_behind: 1 }
    expect order_in(sign_up("bob").post("/runs", json.encode(plan))) == "400 too_few_escorts"

    plan.route[0].passing = true
    team = set_up_run("ann", plan)
    expect team.order(team.escorts[0]) == "overtake 0"
    expect order_in(team.ask_release()) == "hold 0 escorts_overtaking"
  })
}

test "the escorts that start behind are those with the highest numbers" {
  with_server(() => {
    team = set_up_run("ann", Plan { ..plan_through(2, [junction(1)]), escorts_behind: 1 })
    expect team.order(team.escorts[0]) == "drive_to 1" and team.order(team.escorts[1]) == "follow"
  })
}

test "from none to all of a plan's escorts start behind, and none unless it says so" {
  with_server(() => {
    (ann, plan) = (sign_up("ann"), json.encode(plan_through(1, [])))
    for number in [-1, 2, 21] {
      body = plan.replace(`"escorts_behind":0`, `"escorts_behind":` + "{number}")
      expect ann.post("/runs", body).status() == 400
    }

    unsaid = plan.replace(`,"escorts_behind":0`, "")
    expect not unsaid.contains("escorts_behind")
    id = ann.post("/runs", unsaid).text_at("id")
    expect ann.get("/runs/{id}/plan").int_at("escorts_behind") == 0
  })
}

test "close_minutes is from 1 to 120, and the saved plan shows it if it was given" {
  with_server(() => {
    (ann, plan) = (sign_up("ann"), json.encode(samples.two_legs_with_junctions()))
    for minutes in [0, 1, 120, 121] {
      reply = ann.post("/runs", plan.replace(`"close_minutes":5`, `"close_minutes":` + "{minutes}"))
      expect reply.status() == if minutes is 0 | 121 { 400 } else { 201 }
      if reply.status() == 400 { continue }
      expect ann.get("/runs/{reply.text_at("id")}/plan").int_at("close_minutes") == minutes
    }

    id = ann.post("/runs", json.encode(samples.two_legs_with_junctions(close_minutes: none)))
      .text_at("id")
    expect not ann.get("/runs/{id}/plan").contains("close_minutes")
  })
}

// The truck is told to enter a junction, and then reports that it hasn't.
fn break_down() -> Team {
  team = set_up_run("ann", plan_through(1, [junction(1)]))
  team.pull_out(0)
  _ = team.reached(team.escorts[0], 1)
  expect team.reached(team.truck, 1) == "proceed 1"
  expect order_in(team.cancel()) == "409 truck_in_junction"
  expect team.stayed_out(team.truck, 1) == "drive_to 1"
  team
}

test "a run can be canceled once its truck has stayed out of a junction" {
  with_server(() => {
    team = break_down()
    expect team.events().ends_with("reached 1, stayed_out 1")
    expect team.planner.get("{team.path}/log?event=stayed_out").text_at("entries.0.vehicle")
      == "truck"
    expect team.order(team.escorts[0]) == "hold_junction 1"
    expect team.cleared(team.truck, 1) == "409 out_of_turn"
    expect team.stayed_out(team.truck, 1) == "409 out_of_turn"
    expect team.cancel().status() == 204
  })
}

test "a truck that stayed out has to reach the junction again, and wait for a new driver" {
  with_server(() => {
    team = break_down()
    relief = sign_up("relief")
    expect assign(team.planner, team.path, "escort-1", "relief").status() == 204
    expect team.reached(team.truck, 1) == "hold 1 escorts_not_posted"
    expect team.stayed_out(team.truck, 1) == "409 out_of_turn"
    expect team.stayed_out(relief, 1) == "409 out_of_turn"
    expect team.reached(relief, 1) == "hold_junction 1" and team.order(team.truck) == "proceed 1"
  })
}

test "the truck can stay out after its escort has left, which ends its hold" {
  with_server(() => {
    team = break_down()
    expect team.reached(team.truck, 1) == "proceed 1"
    _ = team.cleared(team.escorts[0], 1)
    expect team.stayed_out(team.truck, 1) == "drive_to 1"
    expect team.events().ends_with("left_post 1, held 1, stayed_out 1, hold_ended 1")

    expect team.reached(team.truck, 1) == "hold 1 escorts_not_posted"
    expect team.cleared(team.truck, 1) == "409 truck_is_held"
  })
}

test "a cancellation that races the truck's second arrival never leaves it told to enter" {
  with_server(() => {
    team = break_down()
    replies = simulate(only: [], () => tasks.map_index(2, i => {
      if i == 0 { team.cancel() } else { team.report(team.truck, "reached", 1) }
    }))

    if replies[0].status() == 204 {
      expect order_in(replies[1]) == "409 run_is_over"
    } else {
      expect order_in(replies[0]) == "409 truck_in_junction"
      expect order_in(replies[1]) == "proceed 1"
    }
  })
}

test "only a low bridge can be marked check_first, and the saved plan shows the mark" {
  with_server(() => {
    ann = sign_up("ann")
    id = ann.post("/runs", json.encode(junction_then_marked_bridge())).text_at("id")
    expect ann.get("/runs/{id}/plan").json_at("route.2.check_first") == "true"

    for at in [0, 1, 3, 4] {
      var plan = junction_then_marked_bridge()
      plan.route.append([passing_place(), bay()])
      plan.route[at].check_first = true
      refusal = ann.post("/runs", json.encode(plan))
      expect order_in(refusal) == "400 bad_plan"
        and refusal.contains("point {at}: only a low bridge")
    }
  })
}

test "a junction is refused for passing before it's refused for check_first" {
  with_server(() => {
    ann = sign_up("ann")
    for (passing, words) in [
      (true, "point 1: only a bay can be marked as passing"),
      (false, "point 1: only a low bridge can be marked check_first"),
    ] {
      plan = plan_through(1, [Point { ..junction(1), passing, check_first: true }])
      refusal = ann.post("/runs", json.encode(plan))
      expect order_in(refusal) == "400 bad_plan" and refusal.text_at("message") == words
    }
  })
}

test "a plan is refused if a marked bridge's escort needs the truck to leave its bay first" {
  with_server(() => {
    ann = sign_up("ann")
    for plan in [
      plan_through(1, [junction(1), passing_place(), marked_bridge()]),
      plan_through(1, [junction(1), bay(), passing_place(), marked_bridge()]),
      plan_through(1, [junction(1), passing_place(), low_bridge(), marked_bridge()]),
      Plan { ..plan_through(1, [passing_place(), marked_bridge()]), escorts_behind: 1 },
    ] {
      refusal = ann.post("/runs", json.encode(plan))
      expect order_in(refusal) == "400 too_few_escorts"
      expect refusal.contains("the escort for point {plan.route.size - 2} ")
      expect ann.post("/runs", json.encode(Plan { ..plan, escorts: 2 })).status() == 201
    }

    for plan in [
      plan_through(1, [marked_bridge(), junction(1)]),
      plan_through(1, [junction(1), passing_bay(), marked_bridge()]),
      plan_through(1, [junction(1), passing_place(), bay(), marked_bridge()]),
    ] {
      expect ann.post("/runs", json.encode(plan)).status() == 201
    }
  })
}

// A canceled run whose log takes three changes to remove
fn long_run(name: Str) -> Team {
  team = set_up_run(name, plan_through(0, []))
  for _ in 0..200 { team.delay(1, 5) }
  expect team.cancel().status() == 204
  team
}

test "long logs that are deleted together are gone at once, and a restart leaves none behind" {
  with_server(() => {
    teams = [long_run("ann"), long_run("bob")]
    kept = set_up_run("cyd", plan_through(0, []))
    kept.delay(1, 5)
    _ = tasks.map(teams, team => {
      expect team.planner.delete(team.path).status() == 204
      expect team.truck.get("{team.path}/log").status() == 404
    })

    kill()
    expect stored_rows("entries").size > 1
    start([])
    for team in teams { expect team.planner.delete(team.path).status() == 404 }
    expect becomes_true(500ms, () => stored_rows("trims").is_empty())
    expect stored_rows("entries").size == 1 and kept.events() == "delay 1"
  })
}
