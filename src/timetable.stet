// When the truck is expected at each point that's left. Like an order, that's never stored.
import json { Json }
import time
import ./hours
import ./log { Leg }
import ./orders { Hold }
import ./plan { Plan }
import ./progress { Progress }

// A timetable spans up to 14 days and one delayed leg, and no time after 9999 can be written.
pub const calendar_ends = time.parse("9997-01-01T00:00:00Z") else panic("that's a time")

pub data Row is Json {
  point: Size,
  place: Text,
  arrives: Moment? = none,
  overrun_seconds: Int? = none,  // how long after forbidden hours begin that is
  leaves: Moment? = none,
  reason: Hold? = none,  // why the truck doesn't go on at once
}

// A row for each point from the truck's, up to the end or to where the truck would be stopped.
pub fn of(plan: Plan, progress: Progress, now: Moment) -> List<Row> {
  if progress.is_over(plan) { return [] }

  // The last leg that's shown needs the hours as far ahead of it as its release would.
  horizon = now + 24h * hours.search_days
  periods = plan.forbidden.periods(now, days: hours.search_days + hours.known_days)

  // Times count from the truck's own point, and then from the last bay that it has left.
  var rows = List<Row>(), from = progress.point, left = orders.time_at_point(plan, progress, now)
  for at in progress.point..plan.route.size {
    reached = left + orders.travel(plan, progress, from, at)
    is_there = at == progress.point and progress.stage is not :driving
    arrives = if is_there { none } else { some(reached) }
    row = Row { point: at, place: plan.route[at].name, arrives }

    if at == plan.route.size - 1 { return rows + [row] }
    if stop_at(plan, progress, at) is some(reason) { return rows + [Row { ..row, reason }] }
    if plan.route[at].kind is not :bay {
      rows.push(row)
      continue
    }

    if reached > horizon { return rows + [row] }
    trip = orders.travel(plan, progress, at, plan.next_bay(at))
    held = Row { ..row, reason: :forbidden_hours }
    leaves = hours.departure(periods, reached, trip) else return rows + [held]
    if leaves > horizon { return rows + [held] }

    rows.push(if leaves > reached { Row { ..held, leaves } } else { Row { ..row, leaves } })
    (from, left) = (at, leaves)
  }

  rows
}

// Why the truck would be held at this point until somebody says otherwise.
fn stop_at(plan: Plan, progress: Progress, at: Size) -> Hold? {
  if orders.is_blocked(plan, progress, at) { return :bridge_too_low }
  if plan.route[at].kind is :bay and progress.is_held_by_planner { :planner } else { none }
}

// When the truck gets to a point, which is now if it's there. Returns none if the rows end sooner.
pub fn expected_at(rows: [Row], point: Size, now: Moment) -> Moment? {
  row = try rows.first_where(other => other.point == point)
  row.arrives else now
}

// Says so if the leg that the truck is on will now end after forbidden hours begin.
pub fn mark_overrun(edit rows: List<Row>, leg: Leg) {
  forbidden_from = leg.forbidden_from else return
  for edit row in rows {
    if row.point == leg.to and row.arrives is some(arrives) and arrives > forbidden_from {
      row.overrun_seconds = (arrives - forbidden_from).seconds()
    }
  }
}
