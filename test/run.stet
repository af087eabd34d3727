// Tries the built server, with real sockets and files.
import exec
import json { Json }
import settings
import time { TimeOfDay }
import unix
import /src/hours { Curfew, Hours, Period, Weekday }
import /src/plan { Kind, Plan, Point, max_escorts, max_points }
import ./built { NewRun, assign, join, start }

data Report is Json { point: Int, status: Text }
data Order is Json { order: Text, point: Int }
data Entry is Json { event: Text }
data LogPage is Json { entries: List<Entry> }
data Row is Json { point: Int }
data Timetable is Json { points: List<Row> }

// Every list and name is as long as it may be. The first leg takes a minute, and the hours leave
// it clear, whenever this runs.
fn largest_plan(now: Moment) -> Plan {
  name = "🚚".repeat(120)
  route = List.filled_by(max_points, at => {
    kind: Kind = if at % 2 == 0 and 0 < at < max_points - 1 { :junction } else { :bay }
    escorts = if kind is :junction { max_escorts } else { 0 }
    Point { name, kind, minutes: min(at, 1), escorts, passing: kind is :bay }
  })

  weekly = List.filled_by(50, i => {
    from: TimeOfDay = time.time_of_day(now + 2h + 10m * i)
    Curfew { days: Weekday.all, from, until: from.plus(5m) }
  })

  closures =
    List.filled_by(200, i => Period { from: now + 1h * (i + 1), until: now + 1h * (i + 1) + 1m })
  forbidden = Hours { time_zone: "UTC", weekly, closures }
  Plan { name, escorts: max_escorts, load_height_cm: 480, route, forbidden, close_minutes: 120 }
}

// One leg, on which every point is a marked bridge.
fn most_marks(now: Moment) -> Plan {
  var plan = Plan { ..largest_plan(now), forbidden: Hours { time_zone: "UTC" } }
  for edit point in plan.route[1..max_points - 1] {
    point = Point { name: point.name, kind: :low_bridge, minutes: 1, check_first: true }
  }

  plan
}

fn check_order(order: Order, expected: Str, point: Int) {
  if order.order != expected or order.point != point { panic("the truck got the wrong order") }
}

fn main() {
  url = settings.url("URL") else panic("URL isn't set")
  var server = start()
  api = join(url, "ann")

  plan = largest_plan(Clock.now())
  id = api.post_json<NewRun>("/runs", json.encode(plan)).id
  assign(api, id, "truck", "ann")
  check_order(api.post_json<Order>("/runs/{id}/release", "\{}"), "leave", 0)
  left = json.encode(Report { point: 0, status: "cleared" })
  check_order(api.post_json<Order>("/runs/{id}/reports", left), "drive_to", 1)

  // It's all really on the disk.
  _ = exec.stop(server, :kill, 0s)
  server = start()
  check_order(api.get_json<Order>("/runs/{id}/order"), "drive_to", 1)
  if api.get_json<Plan>("/runs/{id}/plan").route != plan.route { panic("the route has changed") }
  if api.get_json<LogPage>("/runs/{id}/log").entries.size != 2 { panic("the log has changed") }
  if api.get_json<Timetable>("/runs/{id}/timetable").points.size != max_points - 1 {
    panic("the timetable doesn't go to the end")
  }

  marked = api.post_json<NewRun>("/runs", json.encode(most_marks(Clock.now()))).id
  assign(api, marked, "truck", "ann")
  check_order(api.post_json<Order>("/runs/{marked}/release", "\{}"), "hold", 0)

  // On Windows, :term is a kill.
  stopped = exec.stop(server, :term, 10s)
  if stopped is not :exited(0) and Process.system() is not :windows {
    panic("the server didn't stop cleanly")
  }
}
