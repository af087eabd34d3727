// Helpers for the tests that run the real server on a simulated network, disk and clock.
import json
import server/scenarios { Reply, TestClient, anonymous, as_user }
import ./plan { Plan }

pub fn sign_up(name: Str) -> TestClient {
  as_user(name).with_login(anonymous().post("/join", "name={name}&password={name}+password", :form))
}

pub fn assign(planner: TestClient, path: Str, vehicle: Str, name: Str) -> Reply {
  planner.put("{path}/drivers/{vehicle}", json.object().put("name", name).finish())
}

// A saved run, with a client for each of its crew.
pub data Team { path: Text, planner: TestClient, truck: TestClient, escorts: List<TestClient> }

// The accounts are called NAME, NAME-truck, NAME-escort-1 and so on.
pub fn set_up_run(name: Str, plan: Plan) -> Team {
  planner = sign_up(name)
  created = planner.post("/runs", json.encode(Plan { ..plan, name: "{name}'s load" }))
  path = "/runs/{created.text_at("id")}"
  truck = hire(planner, path, name, "truck")
  escorts = List.filled_by(plan.escorts, i => hire(planner, path, name, "escort-{i + 1}"))
  Team { path, planner, truck, escorts }
}

fn hire(planner: TestClient, path: Str, name: Str, vehicle: Str) -> TestClient {
  driver = sign_up("{name}-{vehicle}")
  expect assign(planner, path, vehicle, "{name}-{vehicle}").status() == 204
  driver
}
