// What's known of the low bridges.
//
// One that's too low is saved in either of two shapes, because its escort is in a different place:
// - If it has never measured high enough, it's still the escort's post. The escort stays there to
//   measure again, with the stage `:too_low`.
// - If it was checked and then corrected, the escort has gone on, and isn't called back. Its stage
//   is about its next post by then, so the bridge is in `failed_bridges`.
//
// Both stop the truck in the same way, so other modules ask these functions, and look at neither.
part of progress

pub spec fn Progress.is_too_low(self, bridge: Int) -> Bool {
  any failed in @failed_bridges { failed == bridge } or any escort in @escorts {
    escort.stage is :too_low and escort.posts.size > 0 and escort.posts[0] == bridge
  }
}

pub spec fn Progress.is_any_bridge_too_low(self) -> Bool {
  not @failed_bridges.is_empty() or any escort in @escorts { escort.stage is :too_low }
}

// Whether a bridge that's too low stops the truck at this point. A bay is a better place to wait
// than the road, so a bridge does that from further back.
pub fn Progress.is_blocked_at(self, plan: Plan, at: Size) -> Bool {
  claim result
    == if plan.route[at].kind is :bay { @is_any_bridge_too_low() } else { @is_too_low(at) }

  is_bay = plan.route[at].kind is :bay
  @failed_bridges.any(bridge => is_bay or bridge == at) or @escorts.any(escort => {
    escort.stage is :too_low and (is_bay or escort.posts.first() == at)
  })
}

// Whether the latest height that was reported for a bridge is more than the load's.
pub fn Progress.fits_under(self, bridge: Size) -> Bool {
  @checked_bridges.has(bridge) and not @failed_bridges.has(bridge)
}

// A bridge counts as checked only once someone has measured more room than the load needs.
spec fn Step.checks_only_high_bridges(self, next: Progress) -> Bool {
  every bridge in next.checked_bridges {
    @was.checked_bridges.has(bridge)
      or (@command is :report(:escort(_), report)
        and report.point == bridge
        and report.headroom_cm is some(cm)
        and cm > @plan.load_height_cm)
  }
}

spec fn Escort.is_stopped_by_bridge(self, plan: Plan) -> Bool {
  @stage is :too_low and @posts.first() is some(at) and plan.route.get(at)?.kind != :junction
}

// Whether the escort gives a height for the bridge that it's at, and not for one that it has left.
spec fn Step.measures(self, number: Size, is_enough: Bool) -> Bool {
  @command is :report(:escort(by), report)
    and by == number
    and not @was.may_correct(@plan, number, report.point)
    and report.headroom_cm is some(cm)
    and (cm > @plan.load_height_cm) == is_enough
}

// A bridge is too low from when an escort measures it so, until that escort measures more room.
spec fn Step.keeps_escort_at_too_low_bridge(self, next: Progress) -> Bool {
  every number, escort in next.escorts {
    escort.is_stopped_by_bridge(@plan)
      == (@measures(number, is_enough: false)
        or (@was.escorts[number].is_stopped_by_bridge(@plan)
          and not @measures(number, is_enough: true)))
  }
}

spec fn Step.height_given(self, bridge: Size) -> Centimeters? {
  :report(_, report) = @command else return none
  if report.status is :cleared and report.point == bridge { report.headroom_cm } else { none }
}

// The load is taken to fit under a bridge just when the latest height for it is more than its own.
spec fn Step.goes_by_latest_height(self, next: Progress) -> Bool {
  every bridge: Size {
    next.fits_under(bridge)
      == if @height_given(bridge) is some(cm) {
        cm > @plan.load_height_cm
      } else {
        @was.fits_under(bridge)
      }
  }
}

// A correction to too low is never undone by a report that may be a repeat.
spec fn Step.undoes_correction_only_with_key(self, next: Progress) -> Bool {
  every bridge in @was.failed_bridges {
    next.failed_bridges.has(bridge) or (@command is :report(_, report) and report.has_key)
  }
}

// The escort, its report and its height, if it gives one for a bridge that has been checked.
spec fn Step.correction(self) -> (Size, Report, Centimeters)? {
  :report(:escort(number), report) = @command else return none
  if number >= @was.escorts.size or not @was.checked_bridges.has(report.point) { return none }
  (number, report, try @height_given(report.point))
}

// The escort whose post it was can correct a bridge until the truck has cleared it, and no other
// can. To undo a correction to too low, it needs a key.
spec fn Step.may_take_correction(self, number: Size, report: Report, cm: Centimeters) -> Bool {
  not @was.is_canceled
    and report.point >= @was.point
    and rota.has_post(@plan, number, report.point)
    and (report.has_key or cm <= @plan.load_height_cm or @was.fits_under(report.point))
}

// Whether the bridge was this escort's post, which it has done, and the truck is yet to clear it.
fn Progress.may_correct(self, plan: Plan, number: Size, bridge: Size) -> Bool {
  bridge >= @point
    and @checked_bridges.has(bridge)
    and not @escorts[number].posts.has(bridge)
    and rota.has_post(plan, number, bridge)
}

fn Progress.correct_bridge(edit self, plan: Plan, bridge: Size, cm: Centimeters, has_key: Bool) {
  is_enough = cm > plan.load_height_cm

  // Without a key, this could be the mistake that was corrected, arriving again.
  if is_enough and @failed_bridges.has(bridge) and not has_key { fail Refusal.needs_key }

  @failed_bridges.retain(other => other != bridge)
  if not is_enough { @failed_bridges.push(bridge) }
}
