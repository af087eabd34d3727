// When the truck is expected at each point that's left. Like an order, that's never stored.
import json { Json }
import time
import ./hours { Period }
import ./log { Leg }
import ./orders { Hold }
import ./plan { Plan }
import ./progress { Progress }
import ./travel

// A timetable spans up to 14 days and one delayed leg, and no time after 9999 can be written.
pub const calendar_ends = time.parse("9997-01-01T00:00:00Z") else panic("that's a time")

pub data Row is Json {
  point: Size,
  place: Text,
  arrives: Moment? = none,
  overrun_seconds: Int? = none,  // how long after forbidden hours begin that is
  leaves: Moment? = none,
  reason: Hold? = none,  // why the truck doesn't go on at once
}

spec fn has_no_bay(plan: Plan, from: Int, to: Int) -> Bool {
  every at in from..to { plan.route.get(at)?.kind != :bay }
}

// Whether the row's time is the road's minutes after the truck was at an earlier point.
spec fn Row.follows(
  self,
  plan: Plan,
  progress: Progress,
  from: Int,
  left_micros: Int,
  now: Moment,
) -> Bool {
  due = left_micros + travel.micros_between(plan, progress, from, @point)
  (@arrives else now).micros() == min(due, travel.last_moment_micros)
}

// Whether a leg that begins here is clear of the periods, all the way to the next bay.
spec fn Row.is_safe(self, plan: Plan, progress: Progress, periods: [Period]) -> Bool {
  leaves = @leaves else return true
  plan.route.get(@point)?.kind == :bay and every to in @point + 1..plan.route.size {
    if plan.is_leg(@point, to) {
      ends = leaves.micros() + travel.micros_between(plan, progress, @point, to)
      every period in periods { ends <= period.from.micros() or period.until <= leaves }
    }
  }
}

// A row for each point from the truck's, up to the end or to where the truck would be stopped. The
// leg that the truck is on is only needed for `overrun_seconds`.
pub fn of(plan: Plan, progress: Progress, now: Moment, leg: Leg? = none) -> List<Row> {
  claim every i, row in result { row.point == progress.point + i }

  // The truck only gets past a bay by leaving it, on a leg that's clear of forbidden hours.
  claim every i, row in result {
    if i + 1 < result.size and plan.route[row.point].kind is :bay { row.leaves is not none }
  }

  claim every row in result {
    row.is_safe(plan, progress, plan.forbidden.periods(now, days: 30))
      and (row.leaves else now) - now <= 14 * 24h
  }

  // Its times count from the truck's own point up to the first bay, and then from each bay.
  claim every row in result {
    if has_no_bay(plan, progress.point, row.point) {
      row.follows(plan, progress, progress.point, travel.micros_at_point(plan, progress, now), now)
    }
  }

  claim every row in result {
    every bay in result {
      if bay.leaves is some(leaves)
          and bay.point < row.point
          and has_no_bay(plan, bay.point + 1, row.point) {
        row.follows(plan, progress, bay.point, leaves.micros(), now)
      }
    }
  }

  // Only a bay or a bridge that's too low cuts it short.
  claim if not progress.is_over(plan) and progress.point < plan.route.size {
    result.last() is some(last)
      and (last.point + 1 == plan.route.size
        or (plan.route[last.point].kind is :bay and last.leaves is none)
        or progress.is_too_low(last.point))
  }

  if progress.is_over(plan) { return [] }

  // The last leg that's shown needs the hours as far ahead of it as its release would.
  horizon = now + 24h * hours.search_days
  periods = plan.forbidden.periods(now, days: hours.search_days + hours.known_days)

  // Times count from the truck's own point, and then from the last bay that it has left.
  var rows = List<Row>(), from = progress.point, left = travel.time_at_point(plan, progress, now)
  spec first = left
  for at in progress.point..plan.route.size {
    invariant rows.size == at - progress.point
    invariant every i, row in rows { row.point == progress.point + i }
    invariant every row in rows {
      (row.leaves is not none) == (plan.route[row.point].kind is :bay)
    }

    invariant every row in rows {
      row.is_safe(plan, progress, periods) and (row.leaves else now) <= horizon
    }

    invariant (from == progress.point and left == first and has_no_bay(plan, from, at))
      or (progress.point <= from < at
        and rows[from - progress.point].leaves == left
        and has_no_bay(plan, from + 1, at))
    invariant every row in rows {
      if has_no_bay(plan, progress.point, row.point) {
        row.follows(plan, progress, progress.point, first.micros(), now)
      }
    }

    invariant every row in rows {
      every bay in rows {
        if bay.leaves is some(leaves)
            and bay.point < row.point
            and has_no_bay(plan, bay.point + 1, row.point) {
          row.follows(plan, progress, bay.point, leaves.micros(), now)
        }
      }
    }

    reached = left + travel.between(plan, progress, from, at)
    row = visit(plan, progress, at, reached, periods, horizon, leg)
    rows.push(row)
    if row.leaves is some(leaves) {
      (from, left) = (at, leaves)
    } else if plan.route[at].kind is :bay or row.reason is not none {
      break
    }
  }

  rows
}

// The row for a point that the truck has reached by this time. It leaves no bay after `horizon`.
fn visit(
  plan: Plan,
  progress: Progress,
  at: Size,
  reached: Moment,
  periods: [Period],
  horizon: Moment,
  leg: Leg?,
) -> Row {
  claim result.point == at and result.is_safe(plan, progress, periods)
  claim result.arrives
    == if at == progress.point and progress.stage is not :driving { none } else { some(reached) }
  claim if result.leaves is some(leaves) { reached <= leaves <= horizon }
  claim if result.reason is not none { plan.route[at].kind is :bay or progress.is_too_low(at) }

  is_there = at == progress.point and progress.stage is not :driving
  arrives = if is_there { none } else { some(reached) }
  overrun_seconds = seconds_overrun(leg, at, arrives)
  row = Row { point: at, place: plan.route[at].name, arrives, overrun_seconds }
  if at == plan.route.size - 1 { return row }
  if stop_at(plan, progress, at) is some(reason) { return Row { ..row, reason } }
  if plan.route[at].kind is not :bay or reached > horizon { return row }

  trip = travel.between(plan, progress, at, plan.next_bay(at))
  leaves = hours.departure(periods, reached, trip)
  if leaves == reached { return Row { ..row, leaves } }
  if leaves is some(opening) and opening <= horizon {
    return Row { ..row, leaves, reason: :forbidden_hours }
  }

  Row { ..row, reason: :forbidden_hours }
}

// Returns none unless the truck's leg ends at this point, after forbidden hours begin.
fn seconds_overrun(leg: Leg?, at: Size, arrives: Moment?) -> Int? {
  if leg?.to != at { return none }
  overrun = (try arrives) - (try leg?.forbidden_from)
  if overrun > 0s { overrun.seconds() } else { none }
}

// Why the truck would be held at this point until somebody says otherwise.
fn stop_at(plan: Plan, progress: Progress, at: Size) -> Hold? {
  if progress.is_blocked_at(plan, at) { return :bridge_too_low }
  if plan.route[at].kind is :bay and progress.is_held_by_planner { :planner } else { none }
}

// When the truck gets to a point, which is now if it's there. Returns none if the rows end sooner.
pub fn expected_at(rows: [Row], point: Size, now: Moment) -> Moment? {
  claim (result is none) == every row in rows { row.point != point }
  claim if result is some(expected) {
    any row in rows { row.point == point and (row.arrives else now) == expected }
  }

  row = try rows.first_where(other => other.point == point)
  row.arrives else now
}

// An escort is never told to close its junction while the truck has a bay to leave first, or more
// than `close_minutes` before the timetable has it there.
pub proof fn closes_only_when_near(plan: Plan, progress: Progress, number: Size, now: Moment) {
  require progress.is_covered(plan) and number < progress.escorts.size
  claim if orders.for_escort(plan, progress, number, now) returns order {
    if of(plan, progress, now) returns rows {
      if order is :close_junction(at) {
        has_no_bay(plan, progress.point, at)
          and plan.close_minutes is some(minutes)
          and expected_at(rows, at, now) is some(expected)
          and expected - now <= 1m * minutes
      }
    }
  }

  if orders.for_escort(plan, progress, number, now) returns order {
    if of(plan, progress, now) returns rows {
      :close_junction(junction) = order else return
      prove rows[junction - progress.point].point == junction
    }
  }
}
