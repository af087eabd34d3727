// What the planner does to a run: a hold, a cancellation, or a change of an escort's driver.
part of progress

spec fn Step.holds_and_cancels_just_when_told(self, next: Progress) -> Bool {
  next.is_canceled == (@was.is_canceled or @command is :cancel(_))
    and next.is_held_by_planner == match @command {
      :hold(_) => true
      :lift_hold => false
      else => @was.is_held_by_planner
    }
}

// A post isn't withdrawn while the truck may be in it, and its escort is sent straight back.
spec fn Step.withdraws_post_safely(self, next: Progress) -> Bool {
  :withdraw_post(number) = @command else return true
  orders.for_escort(@plan, @was, number, @now) is :hold_junction(post)
    and not (@was.stage is :admitted and @was.point == post)
    and orders.for_escort(@plan, next, number, @now) == :drive_to(post)
}

fn Progress.cancel(edit self) {
  // That would call off the escorts who are guarding the junction.
  if @stage is :admitted { fail Refusal.truck_in_junction }
  @is_canceled = true
}

fn Progress.withdraw_post(edit self, plan: Plan, number: Size, now: Moment) {
  :hold_junction(post) = orders.for_escort(plan, self, number, now) else fail Refusal.out_of_turn
  if @stage is :admitted and post == @point { fail Refusal.truck_in_junction }
  @escorts[number].stage = :in_front
}
