// Short ways to write a plan in a test. Each point is ten minutes from the one before.
import time { TimeOfDay }
import ./hours { Curfew, Curfews, Hours, Weekday }
import ./plan { CloseMinutes, EscortCount, Minutes, Plan, Point }
import ./timetable { Row }

pub fn bay() -> Point { Point { name: "Bay", kind: :bay, minutes: 10 } }
pub fn passing_bay() -> Point { Point { ..bay(), passing: true } }

pub fn passing_place() -> Point {
  Point { name: "Wide road", kind: :passing_place, minutes: 10 }
}

pub fn low_bridge() -> Point { Point { name: "Bridge", kind: :low_bridge, minutes: 10 } }

pub fn marked_bridge(name: Str = "Bridge") -> Point {
  Point { ..low_bridge(), name, check_first: true }
}

pub fn junction(escorts: EscortCount) -> Point {
  Point { name: "Junction", kind: :junction, minutes: 10, escorts }
}

// The route goes from a first bay, through `between`, to a last one.
pub fn plan_through(escorts: EscortCount, between: [Point]) -> Plan {
  var route: List<Point> = [Point { ..bay(), minutes: 0 }]
  route.extend(between)
  route.push(bay())
  Plan { name: "Transformer", escorts, load_height_cm: 480, route, forbidden: london([]) }
}

// Travel is forbidden from 07:00 to 09:30 UTC every day.
pub fn timed_plan(escorts: EscortCount, points: [(Point, Minutes)]) -> Plan {
  var plan = plan_through(escorts, [])
  plan.route = [plan.route[0]] + points.map(((point, minutes)) => Point { ..point, minutes })
  plan.forbidden = Hours { time_zone: "UTC", weekly: [curfew(Weekday.all, "07:00", "09:30")] }
  plan
}

// The second leg has a low bridge too, and the escort can overtake in the bay between them.
pub fn two_legs_with_junctions(close_minutes: CloseMinutes? = 5) -> Plan {
  plan = timed_plan(1, [
    (junction(1), 20),
    (passing_bay(), 10),
    (low_bridge(), 30),
    (junction(1), 15),
    (bay(), 15),
  ])

  Plan { ..plan, close_minutes }
}

pub fn junction_then_marked_bridge() -> Plan {
  timed_plan(2, [(junction(1), 10), (marked_bridge("Rail bridge"), 10), (bay(), 10)])
}

pub fn one_marked_bridge() -> Plan { timed_plan(1, [(marked_bridge(), 10), (bay(), 10)]) }

// A timetable in short, as in "1 06:20, 2 06:30 leaves 09:30 forbidden_hours".
pub fn summary(rows: [Row]) -> Text {
  parts = rows.map(row => {
    var words = "{row.point}"
    if row.arrives is some(at) { words += " {time.format(at)[11..16]}" }
    if row.overrun_seconds is some(seconds) { words += " over by {seconds}s" }
    if row.leaves is some(at) { words += " leaves {time.format(at)[11..16]}" }
    if row.reason is some(reason) { words += " {reason}" }
    words
  })

  parts.join(", ")
}

pub type Few = Int where 1 <= it <= 3
pub type Feature = bay | passing_bay | passing_place | low_bridge | marked_bridge | junction(Few)

// A plan that's easy to generate. It's valid, but may have too few escorts.
pub data Sketch { escorts: Few, is_first_bay_passing: Bool, features: List<Feature> }
  where features.size <= 30

pub fn Sketch.plan(self, escorts_behind: EscortCount) -> Plan {
  var plan = plan_through(@escorts, @features.map(feature => match feature {
    :bay => bay()
    :passing_bay => passing_bay()
    :passing_place => passing_place()
    :low_bridge => low_bridge()
    :marked_bridge => marked_bridge()
    :junction(escorts) => junction(escorts)
  }))

  plan.route[0].passing = @is_first_bay_passing
  plan.escorts_behind = escorts_behind
  plan
}

pub fn Sketch.unmarked(self) -> Sketch {
  features =
    @features.map(feature => if feature is :marked_bridge { Feature.low_bridge } else { feature })
  Sketch { ..self, features }
}

pub fn moment(text: Str) -> Moment { time.parse(text) else panic("not a time") }

// The day on which a scene begins. London is on UTC then.
pub fn monday() -> Moment { moment("2027-03-01T09:00:00Z") }

// A time in UTC on that day, such as "05:00" or "05:14:59".
pub fn monday_at(clock: Str) -> Moment {
  moment("2027-03-01T{clock}{if clock.size == 5 { ":00" } else { "" }}Z")
}

pub fn london(weekly: Curfews) -> Hours { Hours { time_zone: "Europe/London", weekly } }

pub fn curfew(days: [Weekday], from: Str, until: Str) -> Curfew {
  Curfew { days, from: time_of_day(from), until: time_of_day(until) }
}

fn time_of_day(text: Str) -> TimeOfDay { TimeOfDay.parse(text) else panic("not a time of day") }
