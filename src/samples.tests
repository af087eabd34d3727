// Short ways to write a plan in a test. Each point is ten minutes from the one before.
import ./plan { EscortCount, Plan, Point }

pub fn bay() -> Point { Point { name: "Bay", kind: :bay, minutes: 10 } }
pub fn passing_bay() -> Point { Point { ..bay(), passing: true } }

pub fn passing_place() -> Point {
  Point { name: "Wide road", kind: :passing_place, minutes: 10 }
}

pub fn low_bridge() -> Point { Point { name: "Bridge", kind: :low_bridge, minutes: 10 } }

pub fn junction(escorts: EscortCount) -> Point {
  Point { name: "Junction", kind: :junction, minutes: 10, escorts }
}

// The route goes from a first bay, through `between`, to a last one.
pub fn plan_through(escorts: EscortCount, between: [Point]) -> Plan {
  var route: List<Point> = [Point { ..bay(), minutes: 0 }]
  route.extend(between)
  route.push(bay())
  Plan { name: "Transformer", escorts, route }
}

pub type Few = Int where 1 <= it <= 3
pub type Feature = bay | passing_bay | passing_place | low_bridge | junction(Few)

// A plan that's easy to generate. It's valid, but may have too few escorts.
pub data Sketch { escorts: Few, features: List<Feature> } where features.size <= 30

pub fn Sketch.plan(self) -> Plan {
  plan_through(@escorts, @features.map(feature => match feature {
    :bay => bay()
    :passing_bay => passing_bay()
    :passing_place => passing_place()
    :low_bridge => low_bridge()
    :junction(escorts) => junction(escorts)
  }))
}
