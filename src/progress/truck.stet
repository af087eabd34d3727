// How the truck's reports and requests move it on.
part of progress

spec fn Step.truck_order(self) -> TruckOrder { orders.for_truck(@plan, @was, @now) }

spec fn Step.obeys_truck_order(self) -> Bool {
  @command is :report(:truck, report)
    and report.point == @was.point
    and report.headroom_cm is none
    and (report.status, @truck_order()) is (:reached, :drive_to) | (:cleared, :leave(_) | :proceed)
}

spec fn Step.asks_when_free_to_go(self) -> Bool {
  @command is :ask_release and @truck_order() is :ask_release | :leave(_)
}

// The truck passes one point at a time, by its own report, and only once it's been told to.
spec fn Step.passes_point_only_when_told(self, next: Progress) -> Bool {
  if next.point == @was.point { return true }
  next.point == @was.point + 1
    and @reports(:truck, :cleared, @was.point)
    and (@truck_order() is :leave(_) | :proceed
      or (@was.stage is :admitted and @truck_order() is :hold(:escorts_not_posted)))
}

spec fn Step.stands_only_by_report(self, next: Progress) -> Bool {
  if next.stage is :driving { return true }
  next.point == @was.point
    and (@was.stage is not :driving or @reports(:truck, :reached, next.point))
}

spec fn Step.saves_when_truck_set_off(self, next: Progress) -> Bool {
  next.set_off_at == if next.point == @was.point { @was.set_off_at } else { some(@now) }
}

// The driver pulls out of a bay on the answer, which may be lost. So there's a time to do that by.
spec fn Step.saves_safe_time_to_pull_out(self, next: Progress) -> Bool {
  if next.point == @was.point { return next.pull_out_by == @was.pull_out_by }
  @plan.route[@was.point].kind is not :bay
    or travel.is_clear_until(next.pull_out_by, @plan, @was, @now)
}

spec fn Step.admits_just_when_told_to_enter(self, next: Progress) -> Bool {
  if next.stage is :admitted {
    next.point == @was.point
      and (@was.stage is :admitted or orders.for_truck(@plan, next, @now) is :proceed)
  } else {
    @plan.route[next.point].kind is not :junction
      or every later: Moment { orders.for_truck(@plan, next, later) is not :proceed }
  }
}

// From when the truck is told to enter a junction until it clears it or stays out, it's taken to be
// in it, and the run can't be canceled.
spec fn Step.protects_admitted_truck(self, next: Progress) -> Bool {
  is_at_same_junction = next.point == @was.point and @plan.route.get(next.point)?.kind == :junction
  if @was.stage is not :admitted or not is_at_same_junction { return true }
  next.is_canceled == @was.is_canceled
    and (next.stage is :admitted or @reports(:truck, :stayed_out, next.point))
}

spec fn Step.reports_staying_out(self) -> Bool {
  @command is :report(_, report) and report.status is :stayed_out
}

// Only the truck can stay out, and only of a junction that it has been told to enter.
spec fn Step.may_stay_out(self) -> Bool {
  @command is :report(:truck, report)
    and @was.stage is :admitted
    and not @was.is_canceled
    and report.point == @was.point
    and report.headroom_cm is none
}

spec fn Step.only_takes_back_arrival(self, next: Progress) -> Bool {
  next.stage is :driving and next.point == @was.point and next.escorts == @was.escorts
}

fn Progress.ask_release(edit self, plan: Plan, now: Moment) {
  if not @is_in_bay(plan) { fail Refusal.not_in_bay }
  @stage = if orders.hold(plan, self, now) is none { :released(now) } else { :standing }
}

fn Progress.move_truck(edit self, plan: Plan, report: Report, now: Moment) {
  claim if (old self).is_covered(plan) { @is_covered(plan) }
  claim every number, was in old @escorts {
    if was.stage is :too_low { @escorts.get(number) == was }
  }

  spec step = Step { plan, was: old self, command: :report(:truck, report), now }
  claim step.saves_safe_time_to_pull_out(self)

  if report.point != @point or report.status is :closed { fail Refusal.out_of_turn }
  if report.status is :stayed_out and @stage is not :admitted { fail Refusal.out_of_turn }
  if report.headroom_cm is not none { fail Refusal.wrong_headroom }

  match (report.status, orders.for_truck(plan, self, now)) {
    (:reached, :drive_to) => @stage = :standing
    (:stayed_out, _) => {
      @stage = :driving
      @stayed_out_of = @point
    }
    (:cleared, :leave(_)) => @clear_point(
      now,
      pull_out_by: travel.time_to_spare(plan, self, now).map(spare => now + spare),
    )
    (:cleared, :proceed) => @clear_point(now)
    // An escort may have left its post when the truck was already in the junction.
    (:cleared, :hold(:escorts_not_posted)) if @stage is :admitted => @clear_point(now)
    (:cleared, :hold(_)) => fail Refusal.truck_is_held
    (:cleared, :ask_release) => fail Refusal.not_released
    else => fail Refusal.out_of_turn
  }

  prove if report.status is :cleared and (old self).is_covered(plan) { @is_covered(plan) } by {
    passing_keeps_cover(plan, old self, self)
  }
}

proof fn passing_keeps_cover(plan: Plan, was: Progress, after: Progress) {
  require was.is_covered(plan) and was.point < plan.route.size and after.point == was.point + 1
  require after.escorts.size == was.escorts.size and after.checked_bridges == was.checked_bridges
  require after.failed_bridges == was.failed_bridges and not was.failed_bridges.has(was.point)
  require plan.route[was.point].kind is not :low_bridge or was.checked_bridges.has(was.point)
  require every number, escort in was.escorts {
    escort.is_passed_as(after.escorts[number], was.point)
      and not (plan.route[was.point].is_passing_place() and escort.has_to_overtake())
  }

  claim after.is_covered(plan)
}

spec fn Escort.is_passed_as(self, after: Escort, point: Size) -> Bool {
  if @posts.first() == point {
    after.posts == @posts[1..] and after.stage == :reopening(point)
  } else {
    identical(after, self)
  }
}

fn Progress.clear_point(edit self, now: Moment, pull_out_by: Moment? = none) {
  claim @point == old @point + 1 and @stage is :driving and @set_off_at == now
  claim @escorts.size == old @escorts.size
  claim every number, was in old @escorts { was.is_passed_as(@escorts[number], old @point) }

  point = @point
  for edit escort in @escorts {
    if escort.posts.first() == point {
      _ = escort.posts.remove(0)
      escort.stage = :reopening(point)
    }
  }

  @point += 1
  @stage = :driving
  @set_off_at = now
  @pull_out_by = pull_out_by
}
