// What the planner does to a run: a hold, a cancellation, or a change of an escort's driver.
part of progress

fn Progress.cancel(edit self) {
  // That would call off the escorts who are guarding the junction.
  if @stage is :admitted { fail Refusal.truck_in_junction }
  @is_canceled = true
}

fn Progress.withdraw_post(edit self, plan: Plan, number: Size, now: Moment) {
  :hold_junction(post) = orders.for_escort(plan, self, number, now) else fail Refusal.out_of_turn
  if @stage is :admitted and post == @point { fail Refusal.truck_in_junction }
  @escorts[number].stage = :in_front
}
