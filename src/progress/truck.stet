// How the truck's reports and requests move it on.
part of progress

fn Progress.ask_release(edit self, plan: Plan, now: Moment) {
  if not @is_in_bay(plan) { fail Refusal.not_in_bay }
  @stage = if orders.hold(plan, self, now) is none { :released(now) } else { :standing }
}

fn Progress.move_truck(edit self, plan: Plan, report: Report, now: Moment) {
  claim if (old self).is_covered(plan) { @is_covered(plan) }
  claim every number, was in old @escorts {
    if was.stage is :too_low { @escorts.get(number) == was }
  }

  claim if @point > old @point and plan.route[old @point].kind is :bay {
    every start: Moment {
      if now <= start <= (@pull_out_by else start) {
        hours.avoids(plan.forbidden.periods(now), start, travel.trip(plan, old self))
      }
    }
  }

  if report.point != @point or report.status is :closed { fail Refusal.out_of_turn }
  if report.status is :stayed_out and @stage is not :admitted { fail Refusal.out_of_turn }
  if report.headroom_cm is not none { fail Refusal.wrong_headroom }

  match (report.status, orders.for_truck(plan, self, now)) {
    (:reached, :drive_to) => @stage = :standing
    (:stayed_out, _) => {
      @stage = :driving
      @stayed_out_of = @point
    }
    (:cleared, :leave(_)) => @clear_point(
      now,
      pull_out_by: travel.time_to_spare(plan, self, now).map(spare => now + spare),
    )
    (:cleared, :proceed) => @clear_point(now)
    // An escort may have left its post when the truck was already in the junction.
    (:cleared, :hold(:escorts_not_posted)) if @stage is :admitted => @clear_point(now)
    (:cleared, :hold(_)) => fail Refusal.truck_is_held
    (:cleared, :ask_release) => fail Refusal.not_released
    else => fail Refusal.out_of_turn
  }

  prove if report.status is :cleared and (old self).is_covered(plan) { @is_covered(plan) } by {
    passing_keeps_cover(plan, old self, self)
  }
}

proof fn passing_keeps_cover(plan: Plan, was: Progress, after: Progress) {
  require was.is_covered(plan) and was.point < plan.route.size and after.point == was.point + 1
  require after.escorts.size == was.escorts.size and after.checked_bridges == was.checked_bridges
  require after.failed_bridges == was.failed_bridges and not was.failed_bridges.has(was.point)
  require plan.route[was.point].kind is not :low_bridge or was.checked_bridges.has(was.point)
  require every number, escort in was.escorts {
    escort.is_passed_as(after.escorts[number], was.point)
      and not (plan.route[was.point].is_passing_place() and escort.has_to_overtake())
  }

  claim after.is_covered(plan)
}

spec fn Escort.is_passed_as(self, after: Escort, point: Size) -> Bool {
  if @posts.first() == point {
    after.posts == @posts[1..] and after.stage == :reopening(point)
  } else {
    identical(after, self)
  }
}

fn Progress.clear_point(edit self, now: Moment, pull_out_by: Moment? = none) {
  claim @point == old @point + 1 and @escorts.size == old @escorts.size
  claim every number, was in old @escorts { was.is_passed_as(@escorts[number], old @point) }

  point = @point
  for edit escort in @escorts {
    if escort.posts.first() == point {
      _ = escort.posts.remove(0)
      escort.stage = :reopening(point)
    }
  }

  @point += 1
  @stage = :driving
  @set_off_at = now
  @pull_out_by = pull_out_by
}
