// These tests run the real server on a simulated network, disk and clock.
import json
import server/scenarios { TestClient, anonymous, as_user, kill, start, stored_rows }
import ./samples { junction, plan_through }

fn with_server(scenario: fn()) { scenarios.run(main, scenario) }

fn sign_up(name: Str) -> TestClient {
  as_user(name).with_login(anonymous().post("/join", "name={name}&password={name}+password", :form))
}

test "a plan is saved once for each idempotency key, and survives a crash" with scenarios {
  with_server(() => {
    ann = sign_up("ann").with_header("idempotency-key", "k")
    for _ in 0..2 {
      expect ann.post("/runs", json.encode(plan_through(1, []))).status() == 201
    }

    kill()
    start([])
    expect stored_rows("plans").size == 1
  })
}

test "a plan with a flaw is refused, and the planner is told where it is" with scenarios {
  with_server(() => {
    reply = sign_up("ann").post("/runs", json.encode(plan_through(1, [junction(0)])))
    expect reply.status() == 400 and reply.text_at("error") == "bad_plan"
    expect reply.contains("point 1: a junction needs escorts")
  })
}
