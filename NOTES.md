# Notes

## Rules that must always hold
1. **Leaving a bay.** The truck is only told to leave a bay if its estimated time to the next avoids all forbidden hours, and each bridge on that leg that's marked `check_first` has been measured. For as long as it may still be in the bay, it's told to stay there whenever the planner, a low bridge or forbidden hours would keep it in.
2. **Entering a junction.** The truck is never told to enter a junction unless all the escorts that it needs have confirmed their posts, each by a different person who still drives that escort. Standing by confirms nothing. A truck that has stayed out also has to report reaching the junction again.
3. **Holding a junction.** An escort is never told `close_junction` while the truck has a bay to leave first, or is expected more than `close_minutes` from now. It isn't called off its junction while the truck still has to cross it, unless the run is canceled.
4. **Low bridges.** The truck is never told to go under a low bridge unless its latest reported headroom is more than the load's height. A report that's sent twice never undoes a correction to too low, within the limit that README.md gives.
5. **Overtaking.** An escort is only sent past the truck at a passing place, even one that starts behind it, and the truck stands there until it's by.
6. **Getting to the end.** If a plan is accepted and everyone follows their orders, and no bridge, delay or planner stops it, the truck gets to the end. It and its escorts are never left waiting for each other.
7. **The timetable.** No leg that the timetable has the truck begin runs into forbidden hours.
8. **The log.** What's in a run's log stays there, unchanged, for as long as the run is kept. Each logged hold has its true reason and length, within the limits that README.md gives.
9. **Access.** Only a run's planner and drivers can see or change it, and a driver only reports for their own vehicle.
10. **Joining.** If the server has a `JOIN_CODE`, nobody makes an account without it, and it's never in a reply or a log.

## Other rules
These are the rules that neither SPEC.md nor README.md gives.

### Plans and posts
- A plan is refused if a leg doesn't fit between an ordinary week's hours with a minute to spare.
- To change a plan, cancel the run and plan another from the truck's bay, with `escorts_behind` for those that are behind it.
- Any point may have `"check_first": false`, and a saved plan shows that for each point that isn't marked.
- Escorts take junctions in turn. One that checks a bridge stays in front of the truck.
- An escort goes to its next junction as soon as it's free, even if that's on a later leg and the truck is held overnight.
- An escort that's in front of the truck is taken to stay there until the truck passes its junction.
- The truck waits at a passing place for every escort behind it that has a post left. One that has none follows to the end, even if it started behind.

### Leaving a bay
- A release lasts ten minutes, or less if the leg stops fitting. A hold that arises meanwhile overrides it.
- A release doesn't wait for the escorts ahead, or for them to have drivers, except to measure a marked bridge. So the truck may wait short of a junction, and that time isn't in its estimate.
- A report of clearing a bay is refused once the release has lapsed. After that report, the truck is taken to be on the road, even while its order says to stay if it's still in the bay. So its reports, its timetable and the escorts' orders go on as if it had left.
- If a truck cleared its bay before the service kept such times, the planner's hold or a bridge that's too low makes its `leave_by` now at the latest.

### Forbidden hours
- If forbidden hours begin while a late truck is on the road, it's guided on to the next bay.
- A trip may end just as forbidden hours begin, or begin just as they end.
- If the clocks skip or repeat a time in the weekly hours, it's read in the way that forbids more. Zones come from the copy of the tz database that's built in.
- `next_opening` skips a gap that leaves less than a minute to set off. It's left out if there's none within 14 days, or if the trip wouldn't end within 16.

### Reports
- Apart from a bridge's correction and `stayed_out`, a report that doesn't follow from the driver's order gets 409 and changes nothing. So does a repeat, unless it has the same idempotency key, and then it gets the order as it is now.
- If an escort leaves after the truck was told to enter, the truck is told to hold, but may still report that it has crossed, or stayed out.
- After `stayed_out`, the truck has the `drive_to` that it had before it arrived, with any `leave_by`.
- The latest delay for a point counts whoever reported it, so 0 clears anyone's. One for the point that the truck is driving to moves its timetable, but not the leg's `due`.

### The timetable
- The stretch that the truck is on still counts from when it cleared the point before, even after `stayed_out`. If that was before the service kept such times, the stretch ends now.
- If both the planner's hold and a bridge that's too low would end the timetable at a row, its reason is the bridge. At a bay that the truck wouldn't leave within 14 days, the reason is `forbidden_hours` if it gets there in that time.
- The 14 days count from `start`, if that's given.
- A `start` that's past, empty or unreadable gets 400 wherever the truck is. So does one after the year 9996, since its timetable could run off the calendar.
- `overrun_seconds` counts from the first forbidden hours after the truck left its bay, even if they've since ended, as the log's `overran` does.

### The log
- A hold is logged from the first accepted write that leaves the truck held. In the first bay, the truck also has to be asking to leave, or have been released.
- A write's own entry comes before those of the holds that it catches up on. A change of driver only catches up if it withdraws a post.
- In a gap that `next_opening` skips, a hold for forbidden hours goes on in the log, whatever the truck's order says. A write still ends it if it releases the truck, holds it for a reason that comes first, or is what makes the leg fit.

### Drivers and accounts
- A planner can name any account as a driver, apart from an old one that's named like an email address.
- A replaced driver loses access at once, and the new one takes over the vehicle's order, apart from a confirmed junction. An escort's new driver keeps its measurement of a bridge, and may correct it. Naming the same driver again changes nothing.
- The join code has to match exactly, and is checked before the name and the password. A body that can't be read, or whose `code` isn't text, has no code.

### Limits
- A plan has at most 1,000 points, 20 escorts, 50 weekly rules and 200 closures. A leg takes at most a day, and so does each delay.
- A run whose log is full takes only a cancellation, a change of driver, or a report other than leaving a bay. At twice the limit, it also refuses the truck's arrival at a junction that it stayed out of, and an escort's arrival or measurement, except one that corrects a bridge from high enough to too low.
- When the server is short of memory or disk, the writes that a full log takes may use the store's small reserve. So may deleting a run. Others that add data get 507.
