# Leapfrogging the Wide Load

This is an HTTP service that guides an oversize truck and its escort cars along a fixed route. It tells each driver what to do next, only lets the truck set off if it should reach a safe stop before travel is forbidden, and keeps a log of its holds and delays.

## How a run works

A **run** is one journey. Its **planner** enters a **plan**, which gives the route and the **forbidden hours**, when the truck mustn't travel. The planner then names a driver for each vehicle, and together they're the run's **crew**.

The route is a list of **points**, of four kinds:
- A **bay** is a place where the truck can stop safely. The road from one bay to the next is a **leg**.
- A **junction** needs escorts to stop the traffic before the truck enters it.
- A **low bridge** has to be measured by an escort before the truck goes under it.
- A **passing place** has room for escorts to overtake the truck.

A junction or a bridge that's given to an escort is one of its **posts**. An escort that holds a junction is left behind when the truck crosses, so it overtakes at a passing place to get to its next post. That's the leapfrogging.

Each driver always has one **order**, which says what to do now. They **report** reaching or clearing a point, and get their next order as the answer. In a bay, the truck's driver asks for **release**, which is permission to drive the next leg. Whenever the truck has to wait, its order is a **hold**, with the reason. The service only knows what's reported.

## Running it

Build the server and start it:

    stet build
    tmp/main

It listens on 127.0.0.1:8080 and keeps its data in data/. The environment variables `HOST`, `PORT` and `DATA` change those, and `HOSTS` lists the names that it answers to.

In another shell, make two accounts, plan a run and name its drivers. Ann plans the run and drives its escort, and Bob drives the truck. This plan forbids no hours, so it gives the same answers at any time.

```sh
api() { token=$1 method=$2 path=$3; curl -s -w '\n' -X "$method" "127.0.0.1:8080$path" -H "Authorization: Bearer $token" ${4:+--json "$4"}; }
field() { sed "s/.*\"$1\":\"\([^\"]*\)\".*/\1/"; }
join() { curl -s 127.0.0.1:8080/join --json "{\"name\": \"$1\", \"password\": \"a long password\"}" | field token; }
ann=$(join ann) bob=$(join bob)

run=/runs/$(api $ann POST /runs '{
  "name": "Transformer to Elm Farm", "escorts": 1, "load_height_cm": 480,
  "route": [
    {"name": "Depot", "kind": "bay", "minutes": 0},
    {"name": "Mill roundabout", "kind": "junction", "minutes": 12, "escorts": 1},
    {"name": "Bypass", "kind": "passing_place", "minutes": 6},
    {"name": "Rail bridge", "kind": "low_bridge", "minutes": 9},
    {"name": "Elm Farm", "kind": "bay", "minutes": 15}
  ],
  "forbidden": {"time_zone": "Europe/London"}
}' | field id)
api $ann PUT $run/drivers/truck '{"name": "bob"}'
api $ann PUT $run/drivers/escort-1 '{"name": "ann"}'
```

Then drive it. Each comment gives the order that comes back.

```sh
api $bob POST $run/release                                      # leave
api $bob POST $run/reports '{"point": 0, "status": "cleared"}'  # drive_to 1
api $bob POST $run/reports '{"point": 1, "status": "reached"}'  # hold: escorts_not_posted
api $ann POST $run/reports '{"point": 1, "status": "reached"}'  # hold_junction
api $bob GET $run/order                                         # proceed
api $bob POST $run/reports '{"point": 1, "status": "cleared"}'  # drive_to 2
api $ann POST $run/reports '{"point": 1, "status": "cleared"}'  # follow
api $bob POST $run/reports '{"point": 2, "status": "reached"}'  # hold: escorts_overtaking
api $ann GET $run/order                                         # overtake
api $ann POST $run/reports '{"point": 2, "status": "cleared"}'  # drive_to 3
api $ann POST $run/reports '{"point": 3, "status": "reached"}'  # check_bridge
api $ann POST $run/reports '{"point": 3, "status": "cleared", "headroom_cm": 510}'  # lead
api $ann GET $run/timetable
api $ann GET "$run/log?event=held&event=hold_ended"
```

The last two requests show when the truck is expected at each point that's left, and the two holds that it has had.

**Set `JOIN_CODE` before you expose the service,** or anyone can make an account. Make it long and random, since wrong guesses aren't limited or slowed down. The server won't start with an empty one. Read [Limits](#limits) too.

## Orders

An order has `text` to read out, and the `point` and `place` that it's about. An escort's order about its next post also has the time `truck_expected`, if the timetable goes that far. An order can change while its driver waits, so they keep asking for it.

| Order | For | What the driver does |
|-|-|-|
| `drive_to` | both | Report `reached`. The truck stops short of a junction or a bridge. If it's still in the bay that it has reported clearing, and the order's `leave_by` has passed, it stays there |
| `ask_release` | truck | Ask for release when you're ready |
| `leave` | truck | Report `cleared` by the time in `leave_by`, and pull out when that's answered |
| `proceed` | truck | Go through, and report `cleared`. If you can't enter a junction after all, report `stayed_out`, which takes back your arrival and lets the planner cancel or change drivers |
| `hold` | truck | Wait. The `reason` is `forbidden_hours` (with `next_opening`), `planner`, `escorts_not_posted`, `escorts_overtaking`, `bridge_not_checked` or `bridge_too_low` |
| `stand_by` | escort | Wait at the junction, and let the traffic run. If you have to leave, report `cleared` |
| `close_junction` | escort | Stop the traffic, and report `closed`, which is your confirmation. If that gets 409, follow your order as it is now |
| `hold_junction` | escort | Stay. If you have to leave, report `cleared`, which takes back your confirmation |
| `check_bridge` | escort | Measure the bridge, and report `cleared` with its `headroom_cm` |
| `reopen_junction`, `overtake` | escort | Do so, and report `cleared` |
| `follow`, `lead` | escort | Stay behind the truck, or in front of it |
| `stand_down` | both | The run is over |

**A bridge is too low** if it's measured at the load's height or less. That holds the truck in any bay, or else short of the bridge, until it's measured higher. The escort that checked a bridge can correct its height by reporting it again, whatever its order, until the truck has cleared the bridge or the run is canceled. The latest height that's accepted counts, even if the truck had been told to leave or proceed.

## Routes

| Route | Who | What it does |
|-|-|-|
| `POST /join`, `/login`, `/logout` | anyone | Accounts. The first two take `name` and `password`, and return a bearer `token`. If `JOIN_CODE` is set, `/join` needs that as its `code`, or gets 403 `bad_code` |
| `POST /runs` | anyone signed in | Saves a plan, and makes the caller its planner |
| `GET /runs` | anyone signed in | The runs that the caller plans or drives |
| `GET /runs/:id` | its crew | Each vehicle's driver, order and remaining posts, and when the truck is due |
| `GET /runs/:id/plan` | its crew | The plan |
| `GET /runs/:id/timetable` | its crew | When the truck is expected at each point. While it stands in a bay, `start=` tries a later time in place of now |
| `GET /runs/:id/log` | its crew | The log, oldest first. Each `event=` keeps one kind |
| `POST /runs/:id/delays` | its crew | `point`, `minutes`, `note`: the road to that point takes that much longer |
| `GET /runs/:id/order` | a driver | Their order. A driver who's waiting polls this |
| `POST /runs/:id/reports` | a driver | `point`, and a `status` of `reached`, `cleared`, `closed` or `stayed_out`. Returns their order |
| `POST /runs/:id/release` | the truck's driver | Asks to leave the bay. Returns `leave` or `hold` |
| `PUT`, `DELETE /runs/:id/drivers/:vehicle` | its planner | Names or removes the driver of `truck`, `escort-1` and so on. That withdraws a junction that the last driver had confirmed, and gets 409 if the truck may be in it |
| `PUT`, `DELETE /runs/:id/hold` | its planner | Holds the truck at its next bay, with a `note`, or lifts that |
| `POST /runs/:id/cancel` | its planner | Ends the run, with a `note` |
| `DELETE /runs/:id` | its planner | Deletes a run that's over, and its log, even if memory is full. It's gone at once, and a long log's room comes back a little later |

The list of runs and the log come in pages. They take a `limit`, and `from` with the last page's `next`. `GET /healthz` says that the server is up.

## Plans

**The points** are numbered from 0, and the first and last are bays. A point's `minutes` is the truck's time from the point before, so include the usual waits. A junction's `escorts` is how many it takes to hold it. A bay is only a passing place if it has `"passing": true`. Include any margin in the plan's `load_height_cm`.

**The forbidden hours** are weekly hours, by the local clock, and closures. Weekly hours end on the next day unless `until` is later than `from`, so 00:00 to 00:00 is a whole day. This forbids London's weekday rush, and Christmas:

```json
"forbidden": {
  "time_zone": "Europe/London",
  "weekly": [{"days": ["mon", "tue", "wed", "thu", "fri"], "from": "07:00", "until": "09:30"}],
  "closures": [{"from": "2027-12-24T12:00:00Z", "until": "2027-12-27T00:00:00Z"}]
}
```

If a leg would run into those, the truck is told to `hold`, and `next_opening` says when to ask again.

**The escorts** start in front of the truck, unless the plan gives `escorts_behind`, from 0 up to `escorts`. That many start behind it, and they're those with the highest numbers. They follow it, and have no post until they've overtaken at a passing place, which may be the first bay. If too few escorts can be in front of the truck at some junction or bridge, the plan gets 400 `too_few_escorts`.

**A junction** is held from when its escorts report reaching it, which confirms their posts, unless the plan gives `close_minutes`, from 1 to 120. Then an escort stands by until the truck has left the last bay before its junction, isn't held on the way, and is expected in that many minutes or fewer. Its order can change either way with no report, so it has to poll. A confirmation never lapses, but after a change of driver, the new one has to confirm the junction in the same way.

**A low bridge** may be marked `"check_first": true`, and is then called a **marked bridge**. The truck is held in the last bay before it, for `bridge_not_checked`, until it's measured. So the bridge's escort has to be in front of the truck at that bay, or overtake there, and have no junction to hold on the way. If not, the plan gets 400 `too_few_escorts`, which names the bridge, and needs another escort or a passing bay. That can happen even if the posts could have been shared out in a way that works. A mark on any other kind of point gets 400 `bad_plan`.

## The timetable

A timetable's `points` has a row for each point from the truck's onward, and none once the run is over. It takes a standing truck to go on now, adds the latest delay for each point, and ignores waits for escorts, including one for a marked bridge. It ends early at a row with the `reason` `planner` or `bridge_too_low`, or at a bay that the truck wouldn't leave within 14 days from now.

| A row's field | Is |
|-|-|
| `point`, `place` | Where |
| `arrives` | When the truck gets there, unless it's standing there |
| `leaves` | When it leaves a bay. If it has to wait, the `reason` is `forbidden_hours` |
| `overrun_seconds` | How long after forbidden hours begin a truck that's between bays will reach the next |

## The log

The log's events are `reached`, `cleared`, `closed`, `stayed_out`, `left_post`, `post_withdrawn` (by a change of driver), `measured`, `released`, `held`, `hold_ended`, `delay`, `late`, `overran` (into forbidden hours), `planner_hold`, `planner_hold_lifted` and `canceled`. Those that have a length give it in `seconds`.

A hold in a bay is followed from when it's logged until the truck is first free to go, even if only the clock changes its reason. Reads log nothing, so the next write adds the missing `held` and `hold_ended` entries, in order, with its own `at` and `by`. Each `seconds` is the hold's true length, and a gap in the forbidden hours that's too short for `next_opening` doesn't end one. One write catches up on 50 changes of reason, which is 100 entries. If there were more, it logs the end of the hold that it has got to and leaves out the rest, and if the truck is still held, that's logged from the write.

## Retries and lost answers

Send an `idempotency-key` header with a write that you may retry, and use the same key for the retry.

**Once a bridge has been corrected from high enough to too low,** a height that would make it high enough again needs an `idempotency-key` header, or it gets 409 `needs_key` and changes nothing. That keeps a late repeat of the mistake from releasing the truck. The limit is that a key is only remembered for a day, and only if its request was accepted. So a height is taken for a new one if it's sent with a key that's older than that, whose first try was refused, or that the first try didn't have.

**The `drive_to` out of a bay** allows for a driver who never got the answer to pull out on. Its `leave_by` is the last moment at which the leg would end by the forbidden hours that followed its release. That goes by the delays on record now, or by those at the release if they were longer. While the planner holds the run or any bridge is too low, it's no later than when the truck cleared the bay. Then, or once `leave_by` has passed, the words say to stay if it's still there.

## Limits

- **There's no quota on memory.** A planner has at most 1,000 runs, but whoever has an account is trusted not to fill the server's memory, which would stop every run.
- **A driver can fill a run's log,** which takes 50,000 entries, by reporting delays for some seconds. That stops the run for good. Its truck is still guided to the next bay, but can't leave one, even if its order says `leave`. The planner can no longer hold the run, but can cancel it.
- **A real full disk hasn't been tried.** A simulated one refused every report, cancellation and login with 507 until there was room again, and nothing was lost. So a full disk may strand a truck on the road.
- **A login lasts 30 days,** and then ends even in the middle of a run. The driver has to log in again.
- **Names that look alike are different accounts,** such as `ann` and the same name with a Cyrillic first letter. A planner who pastes a name could give a run to the wrong one.
- **An account's name can't look like an email address,** since the service can't check whose that is, and so it couldn't be named as a driver. `/join` refuses a name that has an `@` and doesn't begin with one, with 400 `bad_name`, once the join code has passed. Such an account that was made earlier can still log in and plan, but not be named as a driver.

NOTES.md has the largest sizes of a plan, and the finer rules.

## What's proved

`stet prove` proves the following for every input. Unless it's said below, the proofs cover the calls that return, and not those that panic. They trust the libraries for the store, sign-in and HTTP, and take what's reported to be true. What they say of saved runs starts from an empty store, and nothing checks the rows that an earlier version saved. The next section lists what they leave out.

### Leaving a bay
- When the truck is told to leave, its trip avoids the closures and the weekly hours, as long as it pulls out by `leave_by`. The trip is the planned minutes to the next bay, plus the delays on record for that leg.
- The `drive_to` out of the bay has a safe `leave_by` too, by the delays on record whenever it's asked for. While the planner holds the run or any bridge is too low, that's no later than when the truck cleared the bay.
- No time that the weekly hours forbid by the local clock is missed, from two days back to 17 days ahead. That assumes that the time zone library puts local times in order.
- A delay on the route is never refused for what the others add up to. It stays on record until the next for that point replaces it, or the truck has cleared that point.
- A trip that begins within a minute of the next opening avoids forbidden hours too.
- The truck isn't told to leave during the planner's hold, or from when a bridge is measured too low until it's measured higher.
- It's only held, there or anywhere else, for a reason that applies. If it asks to leave and none does, it's told to, unless there's no room to log that.

### Marked bridges
- The truck isn't told to leave a bay, or to ask for release, until each marked bridge on that leg has been measured high enough.
- It's only held in a bay for `bridge_not_checked` while a marked bridge on that leg is unmeasured, and no other reason applies. So that never happens in a plan with no mark.
- A run only starts if each marked bridge's escort can get to it while the truck is in the bay before it. The check of a plan refuses a mark on any other kind of point.

### Junctions, bridges and overtaking
- The truck is only told to enter a junction while as many escorts as the plan asks for have confirmed it. Only an escort's own report confirms its post, and its report of leaving takes that back.
- An escort only counts as guarding a junction while it's still driven by the person who confirmed that, and nobody drives two vehicles.
- An escort that has confirmed a junction is told to hold it until the truck has crossed, the escort reports leaving, or the run is over. If its driver is changed, it's sent straight back to confirm it again.
- From when the truck is told to enter a junction until it clears it or reports staying out, the run can't be canceled, and the drivers who guard it can't be changed. The run can be canceled at any other time before it's over.
- A report of staying out is taken just in that time, and only from the truck. It changes no escort's post or confirmation, and the truck isn't told to enter again until it reports reaching the junction.
- The truck is only told to go under a low bridge while the latest height that was accepted for it is more than the load's.
- A correction to too low is only undone by a report that has an idempotency key.
- Apart from that, a checked bridge's escort can correct its height until the truck has cleared it or the run is canceled, and no other can. That changes no escort's posts.
- The truck passes one point at a time, by its own report, and only once it's been told to.
- An escort is only told to drive to its own next post, which the truck is yet to pass.
- The escorts that start behind the truck are the plan's `escorts_behind` with the highest numbers. One of those, or one whose junction the truck has crossed, isn't sent to a post until it reports overtaking. It's only told to overtake at a passing place, while the truck is told to stand there.

### Standing by
- An escort is never told `close_junction` while the truck has a bay to leave first, or unless the timetable has the truck there within `close_minutes`.
- One that's standing by is told to close just when the truck is due within that time, has no bay or too low a bridge on the way, and isn't held at an earlier point.
- In a plan with `close_minutes`, a junction is only confirmed by an escort's report of `closed` on that order. No other report of `closed` is taken.

### The timetable
- It has the truck pass a bay only by leaving it, within 14 days, on a leg that avoids the closures and the weekly hours. Those hours are worked out as for a release, but to 31 days ahead.
- Each stretch takes its planned minutes, plus the delay on record. The one that the truck is on counts from when it cleared the point before, and never ends earlier than now.
- An escort's `truck_expected` is read from the timetable, in just the five orders about its next post.

### Getting to the end
- Each junction is given as many different escorts as it needs, and each low bridge one. An escort's posts are in order, with a passing place between a junction and its next post, and before the first if it starts behind the truck.
- Whenever the truck is waiting for escorts, even in a bay for a marked bridge, one of them has an order that it can carry out, though it may have no driver. Deciding that order can't panic.
- A report of carrying out an order is never refused as out of turn, or because the truck is held, unless that order has changed by the time the report arrives.
- The check for a full log keeps the truck from leaving a bay, but leaves room for 50,000 more entries for the reports that get it to the next. However full the log is, the check lets through a report of staying out, and a bridge's correction from high enough to too low.

### The log
- Whenever a report, a delay, a request for release or a change to the planner's hold leaves the truck held, a `held` event is made with that reason and the point where the truck is, unless that hold is already open. That leaves out a truck in its first bay that isn't asking to leave and hasn't been released. It also leaves out a wait for a marked bridge while a hold for forbidden hours is open and the leg fits with less than a minute to spare.

### Requests and saved data
- The order that a driver gets from `/order`, `/reports` or `/release` is the one that was decided for their own vehicle, from the run's saved plan and progress. Its JSON reads back the same.
- A run's saved progress only changes by an accepted request, from someone who may send it. That takes effect at the time of its write. A report's or a delay's fields are taken just as they were sent.
- Whatever the request, a driver moves only their own vehicle, only the planner holds or cancels a run, and it's only deleted once it's over.
- Whatever the request, a plan is never edited, a log only grows until its run is deleted, only a run's planner changes its crew, and only its crew moves it on. These four are also checked on every write.
- No change shrinks the logs by more than 100 entries, and what's left of a deleted run's log is on record for a job to remove. These two are also checked on every write.
- To someone who isn't on a run's crew, `GET /runs/:id` and its `/plan`, `/timetable`, `/order` and `/log` answer just as if that run didn't exist.

### Joining
- Only `/join` signs anyone up with a password, and only once the check of the join code has passed. If the server has a code, the request has to match it, by its hash.

## What's only tested

`stet test --scripts` tries the following, and none of it is proved.

- **Orders.** The words of each order are tested, including those that tell the truck to stay in its bay, and that name the nearest marked bridge. So are the orders that `GET /runs/:id` shows.
- **Leaving a bay.** Tests check that the `leave_by` of a `drive_to` is no earlier than it need be, and that `next_opening` is sent with the first time that fits.
- **Forbidden hours.** Tests check that no time is forbidden but those in the plan, that the weekly hours stop a trip of more than 17 days, and that the time zone library puts local times in order in every zone.
- **Marked bridges.** Tests check that marks change no posts and no timetable, and that a marked bridge is only refused if the escort that's given it couldn't get there first.
- **Correcting a height.** Tests check finding which escort measured the bridge, that the idempotency key is read from the request, and that a repeat with that key changes nothing.
- **The timetable.** Tests check that the truck leaves each bay as early as it may, that the list ends at the planner's hold or a bridge that's too low, and that `/timetable` sends these rows. They also check each `reason`, `overrun_seconds` and `start`.
- **Getting to the end.** Tests check that the truck arrives, and that a plan with no mark only gets `too_few_escorts` if there's no way to share out its posts.
- **The log.** Tests check that the events are saved, that they follow what the clock does to a hold, each length, and all else that the log says. They also check that each write looks for a full log, and that the job removes a deleted run's log, even after a restart.
- **Requests.** Tests check that a plan is checked and then saved as it was sent, that each of the planner's requests does what it's named for, and that the right caller's request is accepted.
- **Privacy.** Tests check that the list of runs, other runs' logs and the writes don't give a run away to someone who isn't on its crew.
- **Joining.** Tests check that the server's code comes from `JOIN_CODE`, that every refusal of a code looks the same, that the code is in no reply or log, and that whoever joins can be named as a driver.
- **Failures.** Tests check that answered reports survive crashes and races. They also check that a truck can get to its bay, and a run can be deleted, when the server's memory is full.

The limit of 1,000 runs for a planner isn't proved, but is checked on every write. That a leg needs no more than a full log's 50,000 spare entries is only an estimate.
