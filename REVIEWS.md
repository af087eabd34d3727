# Reviews

## 2027-01-07, at 8fa413f
One bug, in the log. No order that I saw broke a safety rule in NOTES.md.

### Bug: a wait for a marked bridge that follows forbidden hours is missing from the log
**Input.** The route is a bay, a `check_first` bridge (1 minute) and a bay (1), with one escort and a load of 480 cm. A closure is under way, and ends 5 seconds from now.
1. The truck asks for release, and is held for `forbidden_hours`. The escort reports reaching point 1.
2. The closure ends. The truck polls `/order`, and is told `hold` for `bridge_not_checked`.
3. A minute after the closure ended, the escort measures 520.

**Right answer.** The log has 5 seconds of `forbidden_hours`, and then 60 of `bridge_not_checked`. SPEC.md asks for a log of holds, and the truck had asked to leave and was held throughout. NOTES.md says that when forbidden hours give way to such a wait, the log learns that at the next write. (Its other line, that a hold is logged from the first write that leaves the truck held, describes what the program does. The two disagree here.)

**What it did.** The whole log is `held` (`forbidden_hours`), `reached`, `measured`, `hold_ended` (`forbidden_hours`, 5 seconds). The bridge's hold never appears, so the truck seems to have been free to go. It's the same in a later bay. If the escort only reports reaching the bridge just before it measures, the minute is logged as 0 seconds. A truck that waits overnight for a bridge that's measured in the morning is in this position.

### For the owner to decide
README.md or NOTES.md allows each of these. I saw each, and it could hurt a user.
1. **A retry can send the truck out toward a marked bridge that's known to be too low.** The bridge measured 520, and the truck reported clearing its bay. Suppose that the answer is lost, so it's still there. The escort corrected the height to 450, the planner held the run, and a delay pushed the leg into a closure. The truck's retry, with the same idempotency key, got "Drive up to it", with the same `leave_by`, 58 minutes away.
2. **A late repeat of a mistyped height undoes its correction.** With no idempotency key, 540, 450 and 540 again are all taken, and the truck is released. Should a height need a key?
3. **Some marked plans are refused though their escorts could cover them.** Bay, junction, passing place, junction, passing place, marked bridge, bay gets `too_few_escorts` with two escorts, though one could hold both junctions while the other measures. With 20 such junctions on the leg, even 20 escorts are too few. This is the open question in NOTES.md.
4. **Without `close_minutes`, a junction is held while the truck waits in its bay for a bridge.** If its escort has also corrected that bridge to too low, it's still told `hold_junction`, and nobody is sent to measure again.
5. **Forbidden hours can be logged as a wait for a bridge.** The truck was told `bridge_not_checked` for about 7 seconds and `forbidden_hours` for 125, with no write in between. The log has one hold, of 132 seconds for the bridge.
6. **One driver can stop a run for good by filling its log.** An escort's 49,999 delays took 13 seconds. The planner's hold then got 409, and so did the truck's report of clearing its bay, though its order still said `leave`. The run could still be canceled.

### What I tried, on the built server
- 300 random runs against a separate picture of the road, with marks, standing by, escorts behind, wrong reports, corrections, delays, holds, changes of driver and `kill -9`. All arrived, with every accepted report in the log.
- 2,112 timetables, mostly around changes of the clocks, in 12 zones, against Python's `zoneinfo`. Only Casablanca and Havana differed. There the offset is different for whole seasons, which I put down to tz data 2026f against 2025b.
- Odd times, zones, names, numbers and misspelled fields. A stranger and an escort on each of a run's requests, reused idempotency keys, and join codes with spaces.
- Races of leaving against a correction, and of entering a junction against a cancellation and a change of driver.
- Plans of 1,000 points, 20 escorts, 50 rules and 200 closures. Saving or reading one took under 25 ms, and one was driven to its end, with 44,392 entries.
- Data from the last release, data behind a link, a second server on the same data, and a journal cut in half. The last two refuse to start.

I didn't try a full disk or full memory, or wait for a release to lapse.

## 2027-01-07, at 9d0d59a
One new bug, in accounts. The code hasn't changed since the review above, so its bug and its questions still stand.

### Bug: an account with an email address for its name can't be made a driver
**Input.**
1. `POST /join` with `{"name": "bob@example.com", "password": "a long password"}`. That gets 200, and he can log in and plan runs.
2. A planner sends `PUT /runs/:id/drivers/truck` with `{"name": "bob@example.com"}`.

**Right answer.** 204, and he drives the truck. NOTES.md says that a planner can name any account as a driver, and nothing tells a user to avoid such a name. If it can't be a driver's, `/join` shouldn't take it.

**What it did.** 400 `unknown_driver`, "nobody has that name", while a second `/join` with the name gets 409 `taken`. It's the same for `bob@haulage` and `Bob @ Depot`, with or without a `JOIN_CODE`, after a restart, and when he names himself on his own run. The only hint is `"unconfirmed": true` in the answer to `/join`, and no route confirms or renames an account, so he has to make another. `@bob`, `bob.smith`, `O'Neil` and `José` all work.

### For the owner to decide
1. **With memory full, the runs that take the most room can't be deleted.** With `STET_MEMORY=256M`, deleting a canceled run with 10,000 entries in its log got 507. So did one with 49,000 at 512M and 1G, though not at 2G. A restart didn't help, nor did deleting 30 other runs. Runs with short logs can be deleted. In some tries, repeating the delete also got other runs' urgent writes refused for about a second. One was a bridge's correction from 520 to 450, so the truck's order stayed `proceed`. README.md only says that accounts are trusted not to fill memory.
2. **A full disk may strand a truck on the road.** NOTES.md says that its reports may use the store's reserve when the disk is short. With a simulated full disk, every report, cancellation and login got 507 until there was room again, and nothing was lost. I don't count it as a bug, since I didn't fill a real disk, and the simulation may refuse writes that the reserve would allow. It's worth a try on a real one, as the project only tests that promise for memory.
3. **A hold for a closure that's longer than 14 days is logged as lasting until the next write.** The truck reached its bay at 07:10 on 1 March, and the closure ended on the 17th. Polled on the 16th, its order gave that `next_opening`. It asked to leave on the 19th, and the log has 1,529,400 seconds of `forbidden_hours`, two days too many. NOTES.md allows this, as the hold began with no `next_opening`.
4. **Names that look alike can all join.** `аnn`, with a Cyrillic first letter, was accepted beside `ann`. A planner who pastes a name could give a run to the wrong account.

### What I tried, on the built server
- 400 random plans, over about three months of a faked clock, against a separate model of `leave_by`, `next_opening`, the lengths of holds and lateness. The 354 that were accepted all arrived, with 726 lapsed releases and 1,057 holds, and no differences.
- Full memory, also after a restart. Trucks on the road got to the end, on routes of up to 1,000 points, and logins, changes of driver and cancellations worked.
- Paging through 1,000 runs and a log of 100,003 entries, with filters, and with cursors that were deleted or another run's. A 1,001st run, and a log at twice its limit.
- A timetable of 1,000 bays, 50 rules, 200 closures and 999 delays. It took under 40 ms, with 20 callers polling.
- Closures in the years 0 and 9999, posting a saved plan again, repeated JSON fields, fractions and huge numbers, odd names and join codes, and logging out. Nothing panicked.
- A session ends 30 days after its login, even in the middle of a run. Logging in again works.
