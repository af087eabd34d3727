# Notes

## Rules that must always hold
1. The truck is only told to leave a bay if its estimated time to the next bay avoids all forbidden hours.
2. The truck is never told to enter a junction unless all the escorts that it needs have confirmed their posts, each by a different person who still drives it, or to go under a low bridge unless its latest reported headroom is more than the load's height.
3. An escort is only sent past the truck at a passing place, even one that starts behind it, and the truck stands there until it's by.
4. An escort isn't called off its junction while the truck still has to cross it, unless the run is canceled.
5. If a plan is accepted and everyone follows their orders, and no bridge, delay or planner stops it, the truck gets to the end.
6. What's in a run's log stays there, unchanged, for as long as the run is kept.
7. Only a run's planner and drivers can see or change it, and a driver only reports for their own vehicle.
8. After staying out of a junction, the truck isn't told to enter until it has reported reaching it again and all the escorts that it needs are confirmed.
9. If the server has a `JOIN_CODE`, nobody makes an account without it, and it's never in a reply or a log.
10. An escort is never told `close_junction` while the truck has a bay to leave first, or is expected more than `close_minutes` from now.
11. Standing by never lets the truck into a junction, and never leaves the truck and its escorts waiting for each other.
12. No leg that the timetable has the truck begin runs into forbidden hours.
13. The truck is never told to leave a bay while a bridge on that leg that's marked `check_first` is unmeasured.
14. A mark does nothing to a run but hold its truck in the bay before that bridge. It changes no escort's posts and no timetable, and a plan with no mark is never held in a bay for `bridge_not_checked`.
15. A truck that may still be in its bay is told to stay there whenever the planner, a low bridge or forbidden hours would keep it in.
16. A report that's sent twice never undoes a correction to too low, within the limit that README.md gives.
17. Each logged hold has its true reason and length, within the limits that README.md gives.

## Other rules
- A plan is refused if too few escorts can be in front of the truck at some hazard, or if a leg doesn't fit between an ordinary week's hours with a minute to spare. To change a plan, cancel the run and plan another from the truck's bay, with `escorts_behind` for those that are behind it.
- A plan whose marked bridge is out of reach of its escort, until the truck has left the bay before it, is refused with 400 `too_few_escorts`, which names the bridge. A mark changes no posts, even if other posts would put the bridge in reach.
- Escorts take junctions in turn. Every low bridge is checked by one escort, which stays in front of the truck.
- An escort goes to its next junction as soon as it's free, even if that's on a later leg and the truck is held overnight. Without `close_minutes`, reaching it confirms it. With that, it stands by, and confirms by reporting `closed` on the order `close_junction`. A confirmation never lapses.
- The order is `close_junction` just while the truck has cleared the last bay before the junction, isn't held at an earlier point, and is expected within `close_minutes`, inclusive. A bridge on the way that's too low leaves it not expected at all.
- `closed` is judged by the order when it arrives, so it gets 409 if that has gone back to `stand_by`.
- The service only knows what's reported. It takes an escort that's in front of the truck to stay there until the truck passes its junction.
- A bay is only a passing place if the planner marks it as one.
- The truck waits at a passing place for every escort behind it that has a post left. One that has none follows to the end, even if it started behind.
- A release lasts ten minutes, or less if the leg stops fitting. A hold that arises meanwhile overrides it.
- A release doesn't wait for the escorts ahead, or for them to have drivers, except to measure a marked bridge. So the truck may wait short of a junction, and that time isn't in its estimate.
- The truck's driver reports clearing a bay, and pulls out on the answer. That report is refused once the release has lapsed. After it, the truck is taken to be on the road, even while its order says to stay if it's still in the bay. So its reports, its timetable and the escorts' orders go on as if it had left.
- If a truck cleared its bay before the service kept such times, the planner's hold or a bridge that's too low makes its `leave_by` now at the latest.
- If forbidden hours begin while a late truck is on the road, it's guided on to the next bay.
- A trip may end just as forbidden hours begin, or begin just as they end.
- If the clocks skip or repeat a time in the weekly hours, it's read in the way that forbids more. Zones come from the copy of the tz database that's built in.
- `next_opening` skips a gap that leaves less than a minute to set off. It's left out if there's none within 14 days, or if the trip wouldn't end within 16.
- A bridge that's measured at the load's height or less holds the truck in any bay, or else short of the bridge, until it's measured higher. The planner's height includes any margin.
- Any other reason for a hold in a bay comes before `bridge_not_checked`.
- Any point may have `"check_first": false`, and a saved plan shows that for each point that isn't marked.
- The escort that checked a bridge may correct its height until the truck has cleared it or the run is canceled, whatever its order. The latest height that's accepted counts, even if the truck had been told to leave or proceed. The escort's own order and posts don't change.
- The latest delay for a point replaces the one before, whoever reported it, so 0 clears it. One for the point that the truck is driving to moves its timetable, but not the leg's `due`.
- In a timetable, the stretch that the truck is on counts from when it cleared the point before, even after `stayed_out`, and never ends earlier than now. If that was before the service kept such times, it ends now.
- A timetable ends where the planner's hold or a bridge that's too low would stop the truck. If both would, the reason is the bridge. It also ends at a bay that the truck wouldn't leave within 14 days, with the reason `forbidden_hours` if it gets there in that time.
- A timetable's 14 days count from now, or from `start`. So a run that takes longer has no times yet for its later points, and their escorts have no `truck_expected`.
- `overrun_seconds` counts from the first forbidden hours after the truck left its bay, even if they've since ended, as the log's `overran` does.
- A `start` that's past, empty or unreadable gets 400 wherever the truck is. So does one after the year 9996, since its timetable could run off the calendar.
- Apart from a bridge's correction and `stayed_out`, a report that doesn't follow from the driver's order gets 409 and changes nothing. So does a repeat, unless it has the same idempotency key, and then it gets the order as it is now.
- If an escort leaves after the truck was told to enter, the truck is told to hold, but may still report that it has crossed, or stayed out.
- A change of driver withdraws that escort's confirmation of a junction, and whoever drives it next has to report reaching the junction, and then closing it if the plan has `close_minutes`. The change is refused while the truck may be in that junction. An escort that hasn't closed its junction is left as it is.
- An escort's new driver keeps its measurement of a bridge, and may correct it. Naming the same driver again changes nothing.
- A run can't be canceled from when the truck is told to enter a junction until it clears it or reports `stayed_out`.
- Only the truck reports `stayed_out`, and only in that time. It then has the `drive_to` that it had before it arrived, with any `leave_by`. The escorts keep their orders and confirmations.
- A hold is logged from the first accepted write that leaves the truck held. In the first bay, the truck also has to be asking to leave, or have been released.
- A write's own entry comes before those of the holds that it catches up on. A change of driver only catches up if it withdraws a post.
- In a gap that `next_opening` skips, a hold for forbidden hours goes on in the log, whatever the truck's order says. A write still ends it if it releases the truck, holds it for a reason that comes first, or is what makes the leg fit.
- A planner can name any account as a driver, apart from an old one that's named like an email address, for one vehicle in a run. A replaced driver loses access at once, and the new one takes over the vehicle's order, apart from a confirmed junction.
- The join code has to match exactly, and is checked before the name and the password. A body that can't be read, or whose `code` isn't text, has no code.
- Wrong join codes aren't slowed down.
- The limits are 1,000 points, 20 escorts, 50 weekly rules and 200 closures in a plan, a day for a leg, a day for each delay, 1,000 runs for a planner, and 50,000 entries in a log.
- A run with a full log keeps its truck in its bay, or guides it to the next. It takes only a cancellation, a change of driver, or a report other than leaving a bay. At twice the limit, it also refuses the truck's arrival at a junction that it stayed out of, and an escort's arrival or measurement, except one that corrects a bridge from high enough to too low.
- When the server is short of memory or disk, those same writes may use the store's small reserve. So may deleting a run. Others that add data get 507.
