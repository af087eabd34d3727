// These tests run the real server on a simulated network, disk and clock.
import json
import server/access_test { Customer }
import server/request_search
import server/scenarios
import server/two_worlds
import ./plan { CloseMinutes, Plan }
import ./samples { junction, low_bridge, passing_place, plan_through }
import ./scenes { assign, crash_and_restart, set_up_run, sign_up, with_key, with_server }

test "a plan is saved once for each idempotency key, and survives a crash" with scenarios {
  with_server(() => {
    ann = with_key(sign_up("ann"), "k")
    for _ in 0..2 {
      expect ann.post("/runs", json.encode(plan_through(1, []))).status() == 201
    }

    crash_and_restart()
    expect ann.get("/runs").int_at("runs.size") == 1
  })
}

test "a plan with a flaw is refused, and the planner is told where it is" with scenarios {
  with_server(() => {
    ann = sign_up("ann")
    reply = ann.post("/runs", json.encode(plan_through(1, [junction(0)])))
    expect reply.status() == 400 and reply.text_at("error") == "bad_plan"
    expect reply.contains("point 1: a junction needs escorts")

    uncovered = ann.post("/runs", json.encode(plan_through(1, [junction(1), junction(1)])))
    expect uncovered.text_at("error") == "too_few_escorts" and uncovered.contains("at point 2")
  })
}

test "runs are listed newest first, in pages of 1 to 200" with scenarios {
  with_server(() => {
    ann = sign_up("ann")
    for name in ["A", "B", "C"] {
      _ = ann.post("/runs", json.encode(Plan { ..plan_through(0, []), name }))
    }

    page = ann.get("/runs?limit=2")
    expect page.int_at("runs.size") == 2
    expect page.text_at("runs.0.name") == "C" and page.text_at("runs.1.name") == "B"
    rest = ann.get("/runs?limit=2&from={page.text_at("next")}")
    expect rest.int_at("runs.size") == 1 and rest.text_at("runs.0.name") == "A"
    expect not rest.body.contains(`"next":`)

    for (limit, status) in [(0, 400), (200, 200), (201, 400)] {
      expect ann.get("/runs?limit={limit}").status() == status
    }
  })
}

test "a driver sees the run until they're replaced" with scenarios {
  with_server(() => {
    team = set_up_run("ann", plan_through(1, [junction(1)]))
    relief = sign_up("relief")
    expect team.truck.get("/runs").text_at("runs.0.vehicle") == "truck"
    expect team.truck.get("/runs").text_at("runs.0.planner") == "ann"
    expect team.truck.get("{team.path}/plan").text_at("route.1.kind") == "junction"
    expect relief.get(team.path).status() == 404

    expect assign(team.planner, team.path, "truck", "relief").status() == 204
    expect relief.get(team.path).text_at("vehicles.0.driver") == "relief"
    expect team.truck.get(team.path).status() == 404
    expect team.truck.get("/runs").int_at("runs.size") == 0
  })
}

test "only the planner names drivers, and each drives one vehicle" with scenarios {
  with_server(() => {
    team = set_up_run("ann", plan_through(1, []))
    expect assign(team.truck, team.path, "escort-1", "ann").status() == 403
    expect team.truck.delete("{team.path}/drivers/escort-1").status() == 403
    expect assign(team.planner, team.path, "escort-2", "ann").status() == 404
    expect assign(team.planner, team.path, "escort-1", "nobody").status() == 400
    expect assign(team.planner, team.path, "escort-1", "ann-truck").status() == 409

    expect assign(team.planner, team.path, "escort-1", "ann").status() == 204
    expect team.planner.get("/runs").int_at("runs.size") == 1
  })
}

// One customer is a planner and the drivers of their run. The next two tests find each route by
// themselves. If they can't make a request work, send that route one here.
fn set_up_customer(name: Str, close_minutes: CloseMinutes?, can_stay_out_again: Bool) -> Customer {
  plan = plan_through(3, [junction(1), passing_place(), low_bridge()])
  team = set_up_run(name, Plan { ..plan, close_minutes })
  _ = team.reached(team.escorts[0], 1)
  _ = team.reached(team.escorts[1], 3)
  _ = team.measured(team.escorts[1], 3, 500)
  _ = team.planner.get("{team.path}/timetable?start=2027-03-02T09:00:00Z")
  team.pull_out(0)
  if close_minutes is not none { _ = team.closed(team.escorts[0], 1) }
  _ = team.reached(team.truck, 1)
  _ = team.stayed_out(team.truck, 1)
  if can_stay_out_again { _ = team.reached(team.truck, 1) }
  _ = team.planner.put("{team.path}/hold", json.object().put("note", "{name}'s reason").finish())
  dismissal = team.planner.new_request("DELETE", "{team.path}/drivers/escort-3", "")
  Customer {
    people: [team.planner, team.truck, team.escorts[0], team.escorts[1]],
    leavers: [(team.escorts[2], dismissal)],
  }
}

test "each route keeps customers apart" with scenarios {
  set_time_limit(5m)

  // A driver may work for several planners, so any planner may name any account.
  access_test.run(with_server, name => set_up_customer(name, 15, can_stay_out_again: true), [
    :shared_input("PUT /runs/:id/drivers/:vehicle", "name"),
  ])
}

test "no sequence of requests breaks a rule" (seed: request_search.Seed) with scenarios {
  set_time_limit(120s)
  close_minutes: CloseMinutes? = each(none, some(15))
  request_search.run(
    with_server,
    seed,
    name => set_up_customer(name, close_minutes, can_stay_out_again: false),
  )
}

test "someone who isn't on a run's crew can't tell that it exists" with scenarios {
  set_time_limit(120s)
  two_worlds.run(with_server, worlds => {
    ann = sign_up("ann")
    other = set_up_run("bo", plan_through(0, []))
    _ = worlds.secretly(owner: ann, outsiders: [other.planner, other.truck], () => {
      created = ann.post("/runs", json.encode(plan_through(1, [junction(1)])))
      expect ann.put("/runs/{created.text_at("id")}/hold", `{"note":"protest"}`).status() == 204
      created
    })

    other.pull_out(0)
    worlds.also_get(["/runs?limit=1", "{other.path}/log?limit=1"])
  })
}
