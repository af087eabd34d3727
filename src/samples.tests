// Short ways to write a plan in a test. Each point is ten minutes from the one before.
import ./plan { EscortCount, Plan, Point }

pub fn bay() -> Point { Point { name: "Bay", kind: :bay, minutes: 10 } }
pub fn passing_bay() -> Point { Point { ..bay(), passing: true } }

pub fn passing_place() -> Point {
  Point { name: "Wide road", kind: :passing_place, minutes: 10 }
}

pub fn low_bridge() -> Point { Point { name: "Bridge", kind: :low_bridge, minutes: 10 } }

pub fn junction(escorts: EscortCount) -> Point {
  Point { name: "Junction", kind: :junction, minutes: 10, escorts }
}

// The route goes from a first bay, through `between`, to a last one.
pub fn plan_through(escorts: EscortCount, between: [Point]) -> Plan {
  var route: List<Point> = [Point { ..bay(), minutes: 0 }]
  route.extend(between)
  route.push(bay())
  Plan { name: "Transformer", escorts, route }
}
