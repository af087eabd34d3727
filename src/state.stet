// The stored data, and the rules that every change to it follows.
import server/private_rows { Private }
import server/saved_state { Tx }
import server/store
import ./changes
import ./crew { Crew }
import ./log { Entry, Timing }
import ./plan { Plan }
import ./progress { Progress }

const max_runs_per_planner = 1_000

// A change needs room for each row that it removes, and a full server has only a small reserve.
const max_entries_removed = 100

pub data CrewIndexes { member: store.Index<Text>, planner: store.Index<Text> }

pub CrewIndexes is store.Indexes<Text, Crew> {
  fn add_keys(edit self, _run: Text, crew: Crew) {
    @planner.add(crew.planner)
    @member.add(crew.planner)
    for driver in crew.drivers { @member.add(driver.member) }
  }
}

pub data TrimIndexes { due: store.Due }

pub TrimIndexes is store.Indexes<Text, Moment> {
  fn add_keys(edit self, _run: Text, due: Moment) { @due.add(due) }
}

// Each table's key is a run's id, or begins with one. That's also the owner of that run's Private
// rows.
pub type State {
  pub crews: store.Table<Text, Crew, store.InMemory, CrewIndexes> = store.Table(),
  pub plans: store.Table<Text, Private<Plan>> = store.Table(),
  pub readonly progress: store.Table<Text, Private<Progress>> = store.Table(),
  pub timings: store.Table<Text, Private<Timing>> = store.Table(),
  pub entries: store.Table<(Text, Int), Private<Entry>> = store.Table(),  // numbered from 0
  // When to remove more of a deleted run's log. Nobody can read that, since the run has no crew.
  pub trims: store.Table<Text, Moment, store.InMemory, TrimIndexes> = store.Table(),
}

pub State is store.Tables

pub fn State.new() -> State { State {} }

pub const database = saved_state.Database<State>.new()

pub spec fn State.saved_plan(self, run: Str) -> Plan? {
  (try @plans.contents().get(run)).read(private_rows.read_as(run))
}

pub spec fn State.saved_progress(self, run: Str) -> Progress? {
  (try @progress.contents().get(run)).read(private_rows.read_as(run))
}

// Fails if the plan's escorts can't cover its route.
pub fn State.add_run(edit self, run: Str, take crew: Crew, plan: Plan) {
  claim if succeeds {
    @saved_plan(run) == plan and @saved_progress(run) == Progress(plan)
  }

  start = Progress(plan)
  @crews.insert(run, crew)
  @plans.insert(run, Private(run, plan))
  @progress.insert(run, Private(run, start))
  @timings.insert(run, Private(run, Timing {}))
}

// main.stet lets only `runs.apply` call this.
pub fn State.save_progress(edit self, run: Str, take progress: Progress) {
  @progress.put(run, Private(run, progress))
}

pub fn State.remove_run(edit self, run: Str, now: Moment) {
  // A new table won't compile until it's listed here.
  State { crews: _, plans: _, progress: _, timings: _, entries: _, trims: _ } = self

  @crews.remove(run)
  @plans.remove(run)
  @progress.remove(run)
  @timings.remove(run)
  @trim_log(run, now)
}

// Removes the end of a deleted run's log. Any that's left is for a job, which calls this again.
pub fn State.trim_log(edit self, run: Str, now: Moment) {
  if @crews.has(run) { panic("only a deleted run's log is removed") }
  size = @entries.count_under(run)
  kept = max(size - max_entries_removed, 0)
  for number in kept..size {
    invariant (old @entries).size() - @entries.size() <= number - kept

    @entries.remove((run, number))
  }

  // `jobs.when_due` throws a step away unless it gives its row another time, and the step may run
  // in the very moment that it was due. So the next is due just after now.
  if @entries.count_under(run) == 0 { @trims.remove(run) } else { @trims.put(run, now + 1ms) }
}

fn State.accounts_for_log(self, run: Text) -> Bool {
  @crews.has(run) or @trims.has(run) or @entries.count_under(run) == 0
}

pub State is saved_state.Stored {
  keeps_members = true

  fn rules(before: State, after: State, edit tx: Tx) {
    // A new table won't compile until it's listed here.
    State { crews, plans, progress, timings: _, entries, trims } = after

    only_planner = crews.all_old_rows(before.crews, crew => crew.planner == tx.user_id)
      and crews.all_new_values(before.crews, crew => crew.planner, id => id == tx.user_id)
    kept_only_planner = tx.keeps_rule("only a run's planner changes its crew", only_planner)
    proved require kept_only_planner

    is_fixed = plans.all_changes(before.plans, (_, was, now) => was is none or now is none)
    kept_is_fixed = tx.keeps_rule("a plan is never edited", is_fixed)
    proved require kept_is_fixed

    only_crew = progress.all_changes(before.progress, (run, _, _) => {
      (before.crews.get(run) else crews.get(run)) is some(crew) and crew.includes(tx.user_id)
    })

    kept_only_crew = tx.keeps_rule("only a run's crew moves it on", only_crew)
    proved require kept_only_crew

    only_grows =
      entries.all_changes(before.entries, ((run, _), was, _) => was is none or not crews.has(run))
    kept_only_grows = tx.keeps_rule("a run's log only grows, until the run is deleted", only_grows)
    proved require kept_only_grows

    is_small = before.entries.size() - entries.size() <= max_entries_removed
    kept_is_small = tx.keeps_rule("a change removes only a few of a log's entries", is_small)
    proved require kept_is_small

    leaves_no_log = crews.all_changes(before.crews, (run, _, _) => after.accounts_for_log(run))
      and trims.all_changes(before.trims, (run, _, _) => after.accounts_for_log(run))
    kept_leaves_no_log = tx.keeps_rule("a deleted run's log is gone, or due to go", leaves_no_log)
    proved require kept_leaves_no_log

    tx.guard_rule(
      "a planner has a limited number of runs",
      crews.count_by(it => it.planner, tx.user_id) <= max_runs_per_planner,
      message: "You have too many runs. Delete one that's over.",
    )

    // These are proved for every route, and never run. Only a test can skip their proofs.
    if not tx.skips_proof {
      proved require every run: Text { changes.is_fair(before, after, run, tx.user_id) }
      proved require every run: Text {
        if changes.is_sound(before, run) { changes.is_sound(after, run) }
      }

      proved require every run: Text {
        if changes.is_sound(before, run) { changes.keeps_guards(before, after, run, tx.user_id) }
      }
    }
  }
}
