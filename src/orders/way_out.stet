// The time limit on a truck that has reported clearing its bay.
part of orders

// Whether a truck that's still in the bay before its point would be right to pull out at any time
// from now until `leave_by`. If it's to stay, that's no later than when it cleared the bay.
pub spec fn is_safe_until(leave_by: Moment?, plan: Plan, progress: Progress, now: Moment) -> Bool {
  bay = progress.point - 1
  is_stopped = progress.is_held_by_planner or progress.is_any_bridge_too_low()
  (not is_stopped or (leave_by is some(last) and last <= (progress.set_off_at else now)))
    and every to in progress.point..plan.route.size {
      every start: Moment {
        is_real = start.micros() > travel.first_moment_micros  // and not clamped to it
        if plan.is_leg(bay, to) and is_real and now <= start <= (leave_by else start) {
          trip = 1m * travel.minutes_between(plan, progress, bay, to)
          hours.avoids(plan.forbidden.periods(now), start, trip)
        }
      }
    }
}

// What a truck that's driving is told about the point before, if that's a bay. It may never have
// got the answer to pull out on, and so still be there.
pub data WayOut { leave_by: Moment? = none, must_stay: Bool = false }

pub fn way_out(plan: Plan, progress: Progress, now: Moment) -> WayOut {
  claim if plan.route[progress.point - 1].kind is :bay {
    is_safe_until(result.leave_by, plan, progress, now)
  }

  bay = progress.point - 1
  if plan.route[bay].kind is not :bay { return WayOut {} }

  // Up to `pull_out_by`, the next forbidden hours are the ones that the truck was released for.
  in_time = min(now, progress.pull_out_by else now)
  forbidden_from = hours.next_forbidden(plan.forbidden.periods(in_time), in_time)
  leg = travel.between(plan, progress, bay, plan.next_bay(bay))
  leave_by = earlier(progress.pull_out_by, forbidden_from.map(from => from - leg))

  if progress.is_held_by_planner or progress.is_blocked_at(plan, bay) {
    return WayOut { leave_by: earlier(leave_by, progress.set_off_at else now), must_stay: true }
  }

  WayOut { leave_by, must_stay: leave_by is some(last) and now > last }
}

fn earlier(one: Moment?, other: Moment?) -> Moment? {
  if one is some(a) and other is some(b) { min(a, b) } else { one else other }
}
