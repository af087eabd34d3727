import server/scenarios
import ./samples { bay, junction, plan_through }
import ./scenes { order_in, set_up_run, with_server }

with scenarios

const why = `{"note":"high winds"}`

test "the planner's hold stops the truck at its next bay, and not on the road" {
  with_server(() => {
    team = set_up_run("ann", plan_through(1, [junction(1), bay()]))
    team.pull_out(0)
    expect team.truck.put("{team.path}/hold", why).status() == 403
    expect team.planner.put("{team.path}/hold", why).status() == 204

    _ = team.reached(team.escorts[0], 1)
    expect team.reached(team.truck, 1) == "proceed 1"
    _ = team.cleared(team.truck, 1)
    expect team.reached(team.truck, 2) == "hold 2 planner"
    expect order_in(team.ask_release()) == "hold 2 planner"

    expect team.truck.delete("{team.path}/hold").status() == 403
    expect team.planner.delete("{team.path}/hold").status() == 204
    team.pull_out(2)
    expect team.events()
      .ends_with("held 2, planner_hold_lifted 2, hold_ended 2, released 2, cleared 2")
  })
}

test "a run can't be canceled while the truck may be in a junction" {
  with_server(() => {
    team = set_up_run("ann", plan_through(1, [junction(1)]))
    team.pull_out(0)
    _ = team.reached(team.truck, 1)
    _ = team.reached(team.escorts[0], 1)
    expect order_in(team.planner.post("{team.path}/cancel", why)) == "409 truck_in_junction"

    _ = team.cleared(team.truck, 1)
    expect team.truck.post("{team.path}/cancel", why).status() == 403
    expect team.planner.post("{team.path}/cancel", why).status() == 204
    expect team.order(team.truck) == "stand_down" and team.order(team.escorts[0]) == "stand_down"
    expect team.reached(team.truck, 2) == "409 run_is_over"
    expect team.planner.get(team.path).text_at("status") == "canceled"
  })
}

test "the planner can delete a run once it's over" {
  with_server(() => {
    team = set_up_run("ann", plan_through(0, []))
    team.pull_out(0)
    expect order_in(team.planner.delete(team.path)) == "409 run_is_active"

    _ = team.reached(team.truck, 1)
    expect order_in(team.ask_release()) == "409 run_is_over"
    expect team.truck.delete(team.path).status() == 403
    expect team.planner.delete(team.path).status() == 204
    expect team.truck.get("{team.path}/order").status() == 404
    expect team.planner.get("/runs").int_at("runs.size") == 0
  })
}
