# Notes

## Open questions
- **What if forbidden hours begin while a late truck is on the road?** SPEC.md only rules its release. It's guided on to the next bay, since that's the next safe stop.
- **Is a bay a passing place?** Only if the planner marks it as one.
- **What if the truck leaves a bay in time, but can't report that until its release has lapsed?** The report is refused, since it looks the same as leaving too late. So the driver reports first, and pulls out on the answer.
- **What if an escort falls behind the truck on the open road?** The service only knows what's reported. It takes the escorts to start in front of the truck, and each to stay there until the truck passes its junction.

## Rules that must always hold
1. The truck is only told to leave a bay if its estimated time to the next bay avoids all forbidden hours.
2. The truck is never told to enter a junction unless all the escorts that it needs have confirmed their posts, or to go under a low bridge that hasn't been checked.
3. An escort is only sent past the truck at a passing place, and the truck stands there until it's by.
4. An escort isn't called off its junction while the truck still has to cross it.
5. If a plan is accepted and everyone follows their orders, the truck gets to the end.
6. What's in a run's log stays there, unchanged, for as long as the run is kept.
7. Only a run's planner and drivers can see or change it, and a driver only reports for their own vehicle.
