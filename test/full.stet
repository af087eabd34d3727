// Fills the built server's memory from one account, while another's truck is on the road. A scene
// can't do that, since it has no memory limit.
import exec
import json { Json }
import settings
import tasks
import web
import /src/hours { Hours }
import /src/plan { Plan, Point }
import ./built { NewRun, assign, check, join, status_of }

data RunPage is Json { runs: List<NewRun> }
data Order is Json { order: Text }

fn report(api: web.Client, run: Str, status: Str, point: Int) -> Int {
  body = json.object().put("point", point).put("status", status).finish()
  status_of(api, "POST", "/runs/{run}/reports", body)
}

// The route goes from a first bay, through `between`, to a last one.
fn plan_through(between: [Point]) -> Text {
  var route: List<Point> = [Point { name: "Depot", kind: :bay, minutes: 0 }]
  route.extend(between)
  route.push(Point { name: "Farm", kind: :bay, minutes: 1 })
  forbidden = Hours { time_zone: "UTC" }
  json.encode(Plan { name: "Load", escorts: 1, load_height_cm: 480, route, forbidden })
}

// Saves smaller and smaller plans, until even a small one is refused.
fn fill_memory(api: web.Client) {
  bay = Point { name: "🚚".repeat(120), kind: :bay, minutes: 1 }
  var status = 0
  for bays in [998, 100, 10] {
    body = plan_through(List.filled(bays, bay))
    loop {
      status = status_of(api, "POST", "/runs", body)
      if status != 201 { break }
    }
  }

  check("the last plan", status, 507)
}

fn start_with_limit(memory: Setting, data: Setting) -> exec.Child {
  variables = [
    exec.EnvVar { name: "STET_MEMORY", value: memory },
    exec.EnvVar { name: "DATA", value: data },
  ]
  built.start(variables, shows_log: false)  // It has a line for each of many thousands of writes.
}

fn get_to_bay(url: Url) {
  server = start_with_limit("256M", "on-the-road")
  (ann, bo, cy) = (join(url, "ann"), join(url, "bob"), join(url, "cyd"))
  junction = Point { name: "Junction", kind: :junction, minutes: 1, escorts: 1 }
  next_bay = Point { name: "Bay", kind: :bay, minutes: 1 }
  run = ann.post_json<NewRun>("/runs", plan_through([junction, next_bay])).id
  assign(ann, run, "truck", "ann")
  assign(ann, run, "escort-1", "bob")
  check("the release", status_of(ann, "POST", "/runs/{run}/release", "\{}"), 200)
  check("setting off", report(ann, run, "cleared", 0), 200)
  check("confirming a post", report(bo, run, "reached", 1), 200)

  fill_memory(cy)
  check("leaving a post", report(bo, run, "cleared", 1), 200)
  assign(ann, run, "escort-1", "cyd")
  check("confirming a post", report(cy, run, "reached", 1), 200)
  check("reaching a junction", report(ann, run, "reached", 1), 200)
  check("crossing it", report(ann, run, "cleared", 1), 200)
  check("reaching the bay", report(ann, run, "reached", 2), 200)
  check("canceling", status_of(ann, "POST", "/runs/{run}/cancel", `{"note":"no room"}`), 204)
  check("deleting", status_of(ann, "DELETE", "/runs/{run}", "\{}"), 204)
  _ = exec.stop(server, :kill, 0s)
}

fn measure(api: web.Client, run: Str, headroom_cm: Int) -> Int {
  body = json.object().put("point", 1).put("status", "cleared").put("headroom_cm", headroom_cm)
  status_of(api, "POST", "/runs/{run}/reports", body.finish())
}

fn check_order(truck: web.Client, run: Str, expected: Str) {
  if truck.get_json<Order>("/runs/{run}/order").order != expected { panic("the wrong order") }
}

fn canceled_run(planner: web.Client, delays: Int) -> Text {
  run = planner.post_json<NewRun>("/runs", plan_through([])).id
  delay = json.object().put("point", 1).put("minutes", 5).put("note", "🚧".repeat(300)).finish()
  _ = tasks.map_index(
    20,
    _ => for _ in 0..delays / 20 {
      check("a delay", status_of(planner, "POST", "/runs/{run}/delays", delay), 204)
    },
  )

  check("canceling", status_of(planner, "POST", "/runs/{run}/cancel", `{"note":"late"}`), 204)
  run
}

fn check_gone(planner: web.Client, run: Str) {
  if planner.get_json<RunPage>("/runs").runs.has(NewRun { id: run }) { panic("it's still listed") }
  :response(log) = planner.send("/runs/{run}/log", web.Request {}) else panic("no answer")
  check("a deleted run's log", log.status, 404)
}

fn delete_long_log(url: Url, memory: Setting, delays: Int) {
  var server = start_with_limit(memory, memory)
  (ann, bo, cy) = (join(url, "ann"), join(url, "bob"), join(url, "cyd"))
  long_run = canceled_run(ann, delays)

  bridge = Point { name: "Bridge", kind: :low_bridge, minutes: 1 }
  run = ann.post_json<NewRun>("/runs", plan_through([bridge])).id
  assign(ann, run, "truck", "ann")
  assign(ann, run, "escort-1", "bob")
  check("reaching a bridge", report(bo, run, "reached", 1), 200)
  check("measuring it", measure(bo, run, 520), 200)
  check("the release", status_of(ann, "POST", "/runs/{run}/release", "\{}"), 200)
  check("setting off", report(ann, run, "cleared", 0), 200)
  check("reaching the bridge", report(ann, run, "reached", 1), 200)
  check_order(ann, run, "proceed")

  fill_memory(cy)
  for expected in [204, 404, 404] {
    check("deleting", status_of(ann, "DELETE", "/runs/{long_run}", "\{}"), expected)
  }

  for _ in 0..200 { check("a correction", measure(bo, run, 450), 200) }
  check_order(ann, run, "hold")
  check_gone(ann, long_run)

  _ = exec.stop(server, :kill, 0s)
  server = start_with_limit(memory, memory)
  check_order(ann, run, "hold")
  check_gone(ann, long_run)
  _ = exec.stop(server, :kill, 0s)
}

fn main() {
  url = settings.url("URL") else panic("URL isn't set")
  get_to_bay(url)
  delete_long_log(url, "256M", delays: 10_000)
  delete_long_log(url, "512M", delays: 49_000)
}
