// How an escort's reports move it from post to post.
part of progress

fn Progress.move_escort(edit self, plan: Plan, number: Size, report: Report, now: Moment) {
  claim if (old self).is_covered(plan) { @is_covered(plan) }
  claim @escorts.size == old @escorts.size and @point == old @point and @stage == old @stage
  claim if carries_out(report, orders.for_escort(plan, old self, number, now)) { succeeds }
  claim every bridge: Size {
    if (old self).is_covered(plan) {
      @fits_under(bridge)
        == if succeeds and report.point == bridge and report.headroom_cm is some(cm) {
          cm > plan.load_height_cm
        } else {
          (old self).fits_under(bridge)
        }
    }
  }

  claim every other: Size, post: Size {
    if other < @escorts.size and @escorts[other].is_posted_at(post) {
      is_own_report = other == number and report.point == post
      ((old @escorts)[other].is_posted_at(post)
          and not (succeeds and is_own_report and report.status is :cleared))
        or (other == number and (old self).is_confirmed_by(plan, number, report, post, now))
    }
  }

  order = orders.for_escort(plan, self, number, now)
  if order.point() != report.point or report.status is :stayed_out { fail Refusal.out_of_turn }
  if report.status is :closed and order is not :close_junction(_) { fail Refusal.out_of_turn }

  ends_check = report.status is :cleared and order is :check_bridge(_)
  if ends_check != (report.headroom_cm is not none) { fail Refusal.wrong_headroom }

  edit escort = @escorts[number]
  match (report.status, order) {
    (:reached, :drive_to(post)) if plan.stands_by_at(post) => escort.stage = :standing_by
    (:reached, :drive_to(_)) | (:closed, :close_junction(_)) => escort.stage = :at_post
    (:cleared, :stand_by(_) | :close_junction(_)) => escort.stage = :in_front
    // It has left too soon. To refuse the report would leave its confirmation standing.
    (:cleared, :hold_junction(_)) => escort.stage = :in_front
    (:cleared, :reopen_junction(_)) => escort.stage = :behind
    (:cleared, :overtake(_)) => escort.stage = :in_front
    (:cleared, :check_bridge(bridge))
        if report.headroom_cm is some(cm) and cm > plan.load_height_cm => {
      @checked_bridges.push(bridge)
      _ = escort.posts.remove(0)
      escort.stage = :in_front
    }
    (:cleared, :check_bridge(_)) => escort.stage = :too_low
    else => fail Refusal.out_of_turn
  }
}
