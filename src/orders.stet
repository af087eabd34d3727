// What each driver is told to do. An order is never stored: it's worked out whenever it's asked
// for, so it can't outlast the facts that allowed it.
import ./hours
import ./plan { Plan }
import ./progress { Progress }
import ./travel

part orders/truck, orders/way_out, orders/escorts

// The truck never waits for escorts who are all waiting for it, or whose orders would panic.
pub proof fn never_deadlocks(plan: Plan, progress: Progress, now: Moment) {
  require progress.point < plan.route.size and progress.is_covered(plan)
  claim if for_truck(plan, progress, now)
      is :hold(:escorts_not_posted | :bridge_not_checked | :escorts_overtaking) {
    any number in 0..progress.escorts.size {
      for_escort(plan, progress, number, now) returns _
        and for_escort(plan, progress, number, now) is :drive_to(_)
          | :close_junction(_)
          | :check_bridge(_)
          | :reopen_junction(_)
          | :overtake(_)
    }
  }

  // In a bay, the awaited bridge's own escort is in front, with no junction to hold on the way.
  if for_truck(plan, progress, now) is :hold(:bridge_not_checked)
      and plan.route[progress.point].kind is :bay
      and awaited_bridge(plan, progress) is some(bridge) {
    prove is_marked_on_leg(plan, progress.point, bridge)
    prove progress.escorts.count(escort => escort.posts.has(bridge)) == 1
    prove any escort in progress.escorts { escort.posts.has(bridge) }
    prove every escort in progress.escorts {
      if escort.posts.has(bridge) {
        not escort.is_behind() and plan.route[escort.posts[0]].kind is :low_bridge
      }
    }
  }
}
