// Helpers for the tests that run the real server on a simulated network, disk and clock.
import json
import server/scenarios { Reply, TestClient, anonymous, as_user, kill, move_clock, start }
import ./lookups
import ./main
import ./plan { Plan }
import ./samples { monday_at, one_marked_bridge }

pub fn with_server(scene: fn()) { scenarios.run(main.main, scene) }

pub fn crash_and_restart() {
  kill()
  start([])
}

// The clock moves by whole milliseconds, so one more keeps it from stopping just short.
pub fn set_clock(clock: Str) { move_clock(monday_at(clock) - Clock.now() + 1ms) }

pub fn sign_up(name: Str) -> TestClient {
  as_user(name).with_login(anonymous().post("/join", "name={name}&password={name}+password", :form))
}

pub fn with_key(client: TestClient, key: Str) -> TestClient {
  client.with_header("idempotency-key", key)
}

pub fn assign(planner: TestClient, path: Str, vehicle: Str, name: Str) -> Reply {
  planner.put("{path}/drivers/{vehicle}", json.object().put("name", name).finish())
}

// A saved run, with a client for each of its crew.
pub data Team { path: Text, planner: TestClient, truck: TestClient, escorts: List<TestClient> }

// The accounts are called NAME, NAME-truck, NAME-escort-1 and so on.
pub fn set_up_run(name: Str, plan: Plan) -> Team {
  planner = sign_up(name)
  created = planner.post("/runs", json.encode(Plan { ..plan, name: "{name}'s load" }))
  path = "/runs/{created.text_at("id")}"
  truck = hire(planner, path, name, "truck")
  escorts = List.filled_by(plan.escorts, i => hire(planner, path, name, "escort-{i + 1}"))
  Team { path, planner, truck, escorts }
}

fn hire(planner: TestClient, path: Str, name: Str, vehicle: Str) -> TestClient {
  driver = sign_up("{name}-{vehicle}")
  expect assign(planner, path, vehicle, "{name}-{vehicle}").status() == 204
  driver
}

// An order in short, such as "hold 1 escorts_not_posted", or a refusal, such as "409 out_of_turn".
pub fn order_in(reply: Reply) -> Text {
  if reply.status() != 200 { return "{reply.status()} {reply.text_at("error")}" }

  var words = reply.text_at("order")
  if reply.body.contains(`"point":`) { words += " {reply.int_at("point")}" }
  if reply.body.contains(`"reason":`) { words += " {reply.text_at("reason")}" }
  words
}

pub fn Team.poll(self, driver: TestClient) -> Reply { driver.get("{@path}/order") }
pub fn Team.order(self, driver: TestClient) -> Text { order_in(@poll(driver)) }

// An order with when the truck is expected, if it says, as in "drive_to 1 for 05:20".
pub fn Team.timed_order(self, escort: TestClient) -> Text {
  reply = @poll(escort)
  if not reply.body.contains(`"truck_expected":`) { return order_in(reply) }
  "{order_in(reply)} for {reply.text_at("truck_expected")[11..16]}"
}

pub fn Team.report(self, driver: TestClient, status: Str, point: Int) -> Reply {
  driver.post("{@path}/reports", json.object().put("point", point).put("status", status).finish())
}

pub fn Team.reached(self, driver: TestClient, point: Int) -> Text {
  order_in(@report(driver, "reached", point))
}

pub fn Team.cleared(self, driver: TestClient, point: Int) -> Text {
  order_in(@report(driver, "cleared", point))
}

pub fn Team.closed(self, driver: TestClient, point: Int) -> Text {
  order_in(@report(driver, "closed", point))
}

pub fn Team.stayed_out(self, driver: TestClient, point: Int) -> Text {
  order_in(@report(driver, "stayed_out", point))
}

pub fn Team.ask_release(self) -> Reply { @truck.post("{@path}/release", "") }

pub fn Team.pull_out(self, bay: Int) {
  expect order_in(@ask_release()) == "leave {bay}"
  expect @cleared(@truck, bay) == "drive_to {bay + 1}"
}

pub fn Team.report_height(self, escort: TestClient, point: Int, headroom_cm: Int) -> Reply {
  body = json.object().put("point", point).put("status", "cleared").put("headroom_cm", headroom_cm)
  escort.post("{@path}/reports", body.finish())
}

pub fn Team.measured(self, escort: TestClient, point: Int, headroom_cm: Int) -> Text {
  order_in(@report_height(escort, point, headroom_cm))
}

// The log in short, as in "released 0, cleared 0".
pub fn Team.events(self) -> Text {
  log = @planner.get("{@path}/log?limit=200")
  words = List.filled_by(log.int_at("entries.size"), i => {
    "{log.text_at("entries.{i}.event")} {log.int_at("entries.{i}.point")}"
  })

  words.join(", ")
}

pub fn Team.delay(self, point: Int, minutes: Int) {
  body = json.object().put("point", point).put("minutes", minutes).put("note", "roadworks")
  expect @planner.post("{@path}/delays", body.finish()).status() == 204
}

// The body of a planner's hold or cancellation
pub const high_winds = `{"note":"high winds"}`

pub fn Team.hold(self) {
  expect @planner.put("{@path}/hold", high_winds).status() == 204
}

pub fn Team.lift_hold(self) { expect @planner.delete("{@path}/hold").status() == 204 }
pub fn Team.cancel(self) -> Reply { @planner.post("{@path}/cancel", high_winds) }

// The timetable in short, or a refusal, such as "409 not_in_bay".
pub fn Team.timetable(self, query: Str = "") -> Text {
  reply = @planner.get("{@path}/timetable{query}")
  if reply.status() != 200 { return order_in(reply) }
  samples.summary(json.decode<lookups.Timetable>(reply.body).points)
}

// It's 05:00, and the escort has measured the bridge.
pub fn measure_marked_bridge(headroom_cm: Int) -> Team {
  team = set_up_run("ann", one_marked_bridge())
  set_clock("05:00")
  _ = team.reached(team.escorts[0], 1)
  _ = team.measured(team.escorts[0], 1, headroom_cm)
  team
}
