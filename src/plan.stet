// What a planner enters for a run. It never changes afterward.
import json { Json }
import ./hours { Hours }

pub const max_escorts = 20
pub const max_points = 1_000
pub const max_leg_minutes = 24 * 60

pub type Name = Text where 1 <= it.char_count() <= 120
pub type EscortCount = Int where 0 <= it <= max_escorts
pub type Minutes = Int where 0 <= it <= max_leg_minutes
pub type CloseMinutes = Int where 1 <= it <= 120
pub type Centimeters = Int where 1 <= it <= 10_000

pub type Kind = bay | junction | low_bridge | passing_place

// A place on the route. It's known by its position there, counted from 0. A "marked" bridge is one
// that has `check_first`.
pub data Point {
  name: Name,
  kind: Kind,
  minutes: Minutes,           // the truck's estimated time from the point before
  escorts: EscortCount = 0,   // how many it takes to hold a junction
  passing: Bool = false,      // whether a bay is also a passing place
  check_first: Bool = false,  // whether a low bridge is measured before the truck leaves its bay
}

pub fn Point.is_passing_place(self) -> Bool {
  claim result == (@kind == :passing_place or @passing)

  @kind is :passing_place or @passing
}

pub data Plan is Json {
  name: Name,
  escorts: EscortCount,
  load_height_cm: Centimeters,
  route: List<Point>,
  forbidden: Hours,
  escorts_behind: EscortCount = 0,  // how many start behind the truck
  // If it's given, a junction is only closed once the truck is expected within this time.
  close_minutes: CloseMinutes? = none,
}

// Those with the highest numbers do.
pub fn Plan.starts_behind(self, escort: Size) -> Bool { escort >= @escorts - @escorts_behind }

// Whether an escort that reaches this post waits to be told to close it.
pub fn Plan.stands_by_at(self, post: Size) -> Bool {
  @close_minutes is not none and @route[post].kind is :junction
}

// Why a plan can't be used. A case's number is the point at fault.
pub type Flaw =
  | route_size
  | too_many_behind
  | end_is_not_bay(Int)
  | wrong_minutes(Int)
  | wrong_escorts(Int)
  | passing_is_not_on_bay(Int)
  | check_first_is_not_on_bridge(Int)
  | leg_too_long(Int)
  | unknown_time_zone
  | leg_never_fits(Int)

// A leg runs from one bay to the next.
pub spec fn Plan.is_leg(self, from: Int, to: Int) -> Bool {
  0 <= from < to < @route.size
    and @route[to].kind is :bay
    and every at in from + 1..to { @route[at].kind is not :bay }
}

// From `from` up to, but not including, `to`.
pub spec fn Plan.has_passing_place(self, from: Int, to: Int) -> Bool {
  any at in from..to { @route.get(at) is some(point) and point.is_passing_place() }
}

pub fn Plan.next_bay(self, after: Size) -> Size {
  claim @is_leg(after, result)

  for at in after + 1..@route.size {
    if @route[at].kind is :bay { return at }
  }

  panic("a route ends at a bay")
}

pub fn Plan.leg_minutes(self, bay: Size) -> Int {
  @route[bay + 1..@next_bay(bay) + 1].sum(point => point.minutes)
}

// Fails with the first Flaw that it finds.
pub fn Plan.validate(self, now: Moment) {
  // The truck starts and ends in a bay, and no junction can go unguarded.
  claim if succeeds {
    @route.first()?.kind == :bay
      and @route.last()?.kind == :bay
      and every point in @route { point.kind is not :junction or point.escorts > 0 }
  }

  claim if succeeds {
    every point in @route { point.kind is :low_bridge or not point.check_first }
  }

  if not 2 <= @route.size <= max_points { fail Flaw.route_size }
  if @escorts_behind > @escorts { fail Flaw.too_many_behind }
  if not @forbidden.has_known_zone() { fail Flaw.unknown_time_zone }

  last = @route.size - 1
  for at, point in @route {
    if (at == 0 or at == last) and point.kind is not :bay { fail Flaw.end_is_not_bay(at) }
    if (at == 0) != (point.minutes == 0) { fail Flaw.wrong_minutes(at) }
    if (point.kind is :junction) != (point.escorts > 0) { fail Flaw.wrong_escorts(at) }
    if point.passing and point.kind is not :bay { fail Flaw.passing_is_not_on_bay(at) }
    if point.check_first and point.kind is not :low_bridge {
      fail Flaw.check_first_is_not_on_bridge(at)
    }
  }

  // Closures end, but the truck would wait forever for a leg that the weekly hours leave no room
  // for. They're read in UTC, so that a night that's longer once a year doesn't count.
  weekly = Hours { ..@forbidden, time_zone: "UTC" }.weekly_periods(now)
  for at in 0..last {
    if @route[at].kind is not :bay { continue }
    minutes = @leg_minutes(at)
    if minutes > max_leg_minutes { fail Flaw.leg_too_long(at) }
    if hours.next_opening(weekly, now, 1m * minutes) is none { fail Flaw.leg_never_fits(at) }
  }
}
