// How an escort's reports move it from post to post.
part of progress

spec fn carries_out(report: Report, order: EscortOrder) -> Bool {
  match (order, report.status, report.headroom_cm) {
    (:drive_to(at), :reached, none)
      | (:close_junction(at), :closed, none)
      | (:stand_by(at) | :close_junction(at), :cleared, none)
      | (:check_bridge(at), :cleared, some(_))
      | (:hold_junction(at) | :reopen_junction(at) | :overtake(at), :cleared, none) =>
        report.point == at
    else => false
  }
}

// At a junction of a plan with `close_minutes`, the report that confirms a post is one of closing
// it when told to. Otherwise it's one of reaching it.
spec fn Progress.is_confirmed_by(
  self,
  plan: Plan,
  number: Size,
  report: Report,
  post: Size,
  now: Moment,
) -> Bool {
  report.point == post and match report.status {
    :closed => orders.for_escort(plan, self, number, now) == :close_junction(post)
    :reached => plan.close_minutes is none or plan.route.get(post)?.kind != :junction
    :cleared | :stayed_out => false
  }
}

spec fn Step.takes_back(self, number: Size, post: Int) -> Bool {
  @reports(:escort(number), :cleared, post) or @command == :withdraw_post(number)
}

// A post is confirmed only by that escort's own report, and not once that's taken back.
spec fn Step.confirms_only_by_own_report(self, next: Progress) -> Bool {
  every number: Size, post: Size {
    if number < next.escorts.size and next.escorts[number].is_posted_at(post) {
      (@was.escorts[number].is_posted_at(post) and not @takes_back(number, post))
        or (@command is :report(:escort(by), report)
          and by == number
          and @was.is_confirmed_by(@plan, number, report, post, @now))
    }
  }
}

spec fn Step.closes_only_when_told(self) -> Bool {
  :report(vehicle, report) = @command else return true
  if report.status is not :closed { return true }
  vehicle is :escort(number) and @was.is_confirmed_by(@plan, number, report, report.point, @now)
}

// A post stays confirmed until that's taken back, or the truck has passed it.
spec fn Step.keeps_posts_confirmed(self, next: Progress) -> Bool {
  every number: Size, post: Size {
    if number < next.escorts.size and @was.escorts[number].is_posted_at(post) {
      next.escorts[number].is_posted_at(post)
        or @takes_back(number, post)
        or (@was.point == post and next.point > post)
    }
  }
}

// The truck leaves an escort behind by passing its post, whether or not that was confirmed.
spec fn Step.leaves_passed_escorts_behind(self, next: Progress) -> Bool {
  every number, escort in @was.escorts {
    if next.point > @was.point and escort.posts.first() == @was.point {
      next.escorts[number].is_behind()
    }
  }
}

// An escort gets in front again only by reporting that it has overtaken where it was told to.
spec fn Step.overtakes_only_when_told(self, next: Progress) -> Bool {
  every number: Size {
    if number < next.escorts.size
        and @was.escorts[number].is_behind()
        and not next.escorts[number].is_behind() {
      orders.for_escort(@plan, @was, number, @now) == :overtake(@was.point)
        and @reports(:escort(number), :cleared, @was.point)
    }
  }
}

fn Progress.move_escort(edit self, plan: Plan, number: Size, report: Report, now: Moment) {
  claim if (old self).is_covered(plan) { @is_covered(plan) }
  claim @escorts.size == old @escorts.size and @point == old @point and @stage == old @stage
  claim if carries_out(report, orders.for_escort(plan, old self, number, now)) { succeeds }
  claim if fails { identical(self, old self) }

  spec step = Step { plan, was: old self, command: :report(:escort(number), report), now }
  claim if succeeds { step.confirms_only_by_own_report(self) }
  claim if succeeds and (old self).is_covered(plan) { step.goes_by_latest_height(self) }

  order = orders.for_escort(plan, self, number, now)
  if order.point() != report.point or report.status is :stayed_out { fail Refusal.out_of_turn }
  if report.status is :closed and order is not :close_junction(_) { fail Refusal.out_of_turn }

  ends_check = report.status is :cleared and order is :check_bridge(_)
  if ends_check != (report.headroom_cm is not none) { fail Refusal.wrong_headroom }

  edit escort = @escorts[number]
  match (report.status, order) {
    (:reached, :drive_to(post)) if plan.stands_by_at(post) => escort.stage = :standing_by
    (:reached, :drive_to(_)) | (:closed, :close_junction(_)) => escort.stage = :at_post
    (:cleared, :stand_by(_) | :close_junction(_)) => escort.stage = :in_front
    // It has left too soon. To refuse the report would leave its confirmation standing.
    (:cleared, :hold_junction(_)) => escort.stage = :in_front
    (:cleared, :reopen_junction(_)) => escort.stage = :behind
    (:cleared, :overtake(_)) => escort.stage = :in_front
    (:cleared, :check_bridge(bridge))
        if report.headroom_cm is some(cm) and cm > plan.load_height_cm => {
      @checked_bridges.push(bridge)
      _ = escort.posts.remove(0)
      escort.stage = :in_front
    }
    (:cleared, :check_bridge(_)) => escort.stage = :too_low
    else => fail Refusal.out_of_turn
  }
}
