// What's known of the low bridges.
//
// One that's too low is saved in either of two shapes, because its escort is in a different place:
// - If it has never measured high enough, it's still the escort's post. The escort stays there to
//   measure again, with the stage `:too_low`.
// - If it was checked and then corrected, the escort has gone on, and isn't called back. Its stage
//   is about its next post by then, so the bridge is in `failed_bridges`.
//
// Both stop the truck in the same way, so other modules ask these functions, and look at neither.
part of progress

pub spec fn Progress.is_too_low(self, bridge: Int) -> Bool {
  any failed in @failed_bridges { failed == bridge } or any escort in @escorts {
    escort.stage is :too_low and escort.posts.size > 0 and escort.posts[0] == bridge
  }
}

pub spec fn Progress.is_any_bridge_too_low(self) -> Bool {
  not @failed_bridges.is_empty() or any escort in @escorts { escort.stage is :too_low }
}

// Whether a bridge that's too low stops the truck at this point. A bay is a better place to wait
// than the road, so a bridge does that from further back.
pub fn Progress.is_blocked_at(self, plan: Plan, at: Size) -> Bool {
  claim result
    == if plan.route[at].kind is :bay { @is_any_bridge_too_low() } else { @is_too_low(at) }

  is_bay = plan.route[at].kind is :bay
  @failed_bridges.any(bridge => is_bay or bridge == at) or @escorts.any(escort => {
    escort.stage is :too_low and (is_bay or escort.posts.first() == at)
  })
}

// Whether the latest height that was reported for a bridge is more than the load's.
pub fn Progress.fits_under(self, bridge: Size) -> Bool {
  @checked_bridges.has(bridge) and not @failed_bridges.has(bridge)
}

// Whether the bridge was this escort's post, which it has done, and the truck is yet to clear it.
fn Progress.may_correct(self, plan: Plan, number: Size, bridge: Size) -> Bool {
  bridge >= @point
    and @checked_bridges.has(bridge)
    and not @escorts[number].posts.has(bridge)
    and rota.has_post(plan, number, bridge)
}

fn Progress.correct_bridge(edit self, plan: Plan, bridge: Size, cm: Centimeters, has_key: Bool) {
  is_enough = cm > plan.load_height_cm

  // Without a key, this could be the mistake that was corrected, arriving again.
  if is_enough and @failed_bridges.has(bridge) and not has_key { fail Refusal.needs_key }

  @failed_bridges.retain(other => other != bridge)
  if not is_enough { @failed_bridges.push(bridge) }
}
