// Short ways to write a plan in a test. Each point is ten minutes from the one before.
import time { TimeOfDay }
import ./hours { Curfew, Curfews, Hours, Weekday }
import ./plan { EscortCount, Plan, Point }

pub fn bay() -> Point { Point { name: "Bay", kind: :bay, minutes: 10 } }
pub fn passing_bay() -> Point { Point { ..bay(), passing: true } }

pub fn passing_place() -> Point {
  Point { name: "Wide road", kind: :passing_place, minutes: 10 }
}

pub fn low_bridge() -> Point { Point { name: "Bridge", kind: :low_bridge, minutes: 10 } }

pub fn junction(escorts: EscortCount) -> Point {
  Point { name: "Junction", kind: :junction, minutes: 10, escorts }
}

// The route goes from a first bay, through `between`, to a last one.
pub fn plan_through(escorts: EscortCount, between: [Point]) -> Plan {
  var route: List<Point> = [Point { ..bay(), minutes: 0 }]
  route.extend(between)
  route.push(bay())
  Plan { name: "Transformer", escorts, load_height_cm: 480, route, forbidden: london([]) }
}

pub type Few = Int where 1 <= it <= 3
pub type Feature = bay | passing_bay | passing_place | low_bridge | junction(Few)

// A plan that's easy to generate. It's valid, but may have too few escorts.
pub data Sketch { escorts: Few, is_first_bay_passing: Bool, features: List<Feature> }
  where features.size <= 30

pub fn Sketch.plan(self, escorts_behind: EscortCount) -> Plan {
  var plan = plan_through(@escorts, @features.map(feature => match feature {
    :bay => bay()
    :passing_bay => passing_bay()
    :passing_place => passing_place()
    :low_bridge => low_bridge()
    :junction(escorts) => junction(escorts)
  }))

  plan.route[0].passing = @is_first_bay_passing
  plan.escorts_behind = escorts_behind
  plan
}

pub fn moment(text: Str) -> Moment { time.parse(text) else panic("not a time") }

// The day on which a scene begins. London is on UTC then.
pub fn monday() -> Moment { moment("2027-03-01T09:00:00Z") }

pub fn london(weekly: Curfews) -> Hours { Hours { time_zone: "Europe/London", weekly } }

pub fn curfew(days: [Weekday], from: Str, until: Str) -> Curfew {
  Curfew { days, from: time_of_day(from), until: time_of_day(until) }
}

fn time_of_day(text: Str) -> TimeOfDay { TimeOfDay.parse(text) else panic("not a time of day") }
