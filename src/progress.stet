// Where a run's vehicles are, and how their drivers' reports move them on.
import server/store
import ./crew { Vehicle }
import ./orders { EscortOrder, TruckOrder }
import ./plan { Centimeters, Minutes, Plan }
import ./rota
import ./travel

part progress/truck, progress/escorts, progress/bridges, progress/delays, progress/planner

pub type TruckStage =
  | driving           // toward its point
  | standing          // at its point, or just short of it if that's a hazard
  | released(Moment)  // standing in a bay that it was released from at that time
  | admitted          // told to enter a junction, so it may be in it

pub type EscortStage =
  | in_front  // of the truck, on the way to its next post
  | at_post
  | too_low          // at a bridge that it measured, which the load won't fit under
  | reopening(Size)  // still at this junction, which the truck has crossed
  | behind
  | standing_by  // at its junction, which it hasn't closed

// `posts` are those still to do, in the order of the route.
pub data Escort { posts: List<Size>, stage: EscortStage = :in_front }

pub fn Escort.is_posted_at(self, point: Size) -> Bool {
  claim result == (@stage is :at_post and @posts.size > 0 and @posts[0] == point)

  @stage is :at_post and @posts.first() == point
}

pub spec fn Escort.is_behind(self) -> Bool { @stage is :reopening(_) | :behind }

pub fn Escort.has_to_overtake(self) -> Bool {
  @stage is :reopening(_) | :behind and not @posts.is_empty()
}

pub type Note = Text where 1 <= it.char_count() <= 300

// The road that leads to this point takes that much longer than was planned.
pub data Delay { point: Size, minutes: Minutes }

pub type Progress {
  pub readonly point: Size = 0,  // the truck's
  pub readonly stage: TruckStage = :standing,
  pub readonly escorts: List<Escort>,
  pub readonly checked_bridges: List<Size> = [],
  pub readonly delays: List<Delay> = [],  // the latest for each point
  pub readonly is_held_by_planner: Bool = false,
  pub readonly is_canceled: Bool = false,
  // If the point before is a bay, the last time to pull out of it, as it was when it was cleared
  pub readonly pull_out_by: Moment? = none,
  // The checked bridges whose height has since been corrected to one that the load won't fit under
  pub readonly failed_bridges: List<Size> = [],
  pub readonly stayed_out_of: Size? = none,  // the last junction at which the truck did that
  // When the truck cleared the point before, which older versions of the program didn't save
  pub readonly set_off_at: Moment? = none,
}

pub Progress is store.Row

// Whether the escort's posts are hazards ahead of a truck at `point`, which it can get to in turn.
// It has to get to a marked bridge while the truck is still in the bay before it.
spec fn Escort.can_do_posts(self, plan: Plan, point: Int) -> Bool {
  rota.is_doable(plan, @posts)
    and rota.can_check_after_junctions(plan, @posts)
    and (not @is_behind() or rota.can_check_first(plan, point, @posts))
    and every post in @posts {
      point <= post < plan.route.size and plan.route[post].kind is :junction | :low_bridge
    }
    and match @stage {
      :in_front => true
      :at_post => @posts.size > 0
      :standing_by => @posts.size > 0 and plan.stands_by_at(@posts[0])
      :too_low => @posts.size > 0 and plan.route[@posts[0]].kind is :low_bridge
      :reopening(_) | :behind => @posts.size == 0 or plan.has_passing_place(point, @posts[0])
    }
}

// Whether every hazard that's left has the escorts that it needs, and no bridge that the truck is
// past can hold it. It's true of every saved run.
pub spec fn Progress.is_covered(self, plan: Plan) -> Bool {
  every escort in @escorts { escort.can_do_posts(plan, @point) }
    and every bridge in @failed_bridges { bridge >= @point and @checked_bridges.has(bridge) }
    and every at in @point..plan.route.size {
      @escorts.count(escort => escort.posts.has(at))
          == if @checked_bridges.has(at) { 0 } else { rota.escorts_needed(plan.route[at]) }
        and (plan.route[at].kind is :low_bridge or not @checked_bridges.has(at))
    }
}

// The truck starts in the first bay.
pub fn Progress.new(plan: Plan) -> Progress {
  claim if succeeds {
    result.point == 0
      and result.delays.is_empty()
      and result.stage is :standing
      and result.checked_bridges.is_empty()
      and result.failed_bridges.is_empty()
      and every number, escort in result.escorts {
        escort.stage
          == if number + plan.escorts_behind < plan.escorts { :in_front } else { :behind }
      }
  }

  claim if succeeds { result.is_covered(plan) }

  posts = rota.share_posts(plan)
  for number, own in posts {
    rota.check_marked_bridges(plan, own, plan.starts_behind(number))
  }

  escorts = List.filled_by(plan.escorts, number => Escort {
    posts: posts[number],
    stage: if plan.starts_behind(number) { :behind } else { :in_front },
  })

  Progress { escorts }
}

pub fn Progress.has_arrived(self, plan: Plan) -> Bool {
  @point == plan.route.size - 1 and @stage is not :driving
}

pub fn Progress.is_in_bay(self, plan: Plan) -> Bool {
  @stage is not :driving and plan.route[@point].kind is :bay
}

pub fn Progress.is_over(self, plan: Plan) -> Bool {
  claim result == (@is_canceled or (@point + 1 == plan.route.size and @stage != :driving))

  @is_canceled or @has_arrived(plan)
}

pub type Status =
  | reached
  | cleared
  | stayed_out  // the truck hasn't entered the junction that it was told to
  | closed      // an escort has stopped the traffic at its junction

// An escort gives the headroom that it measured when it clears a bridge, and again to correct that.
pub data Report {
  point: Size,
  status: Status,
  headroom_cm: Centimeters? = none,
  has_key: Bool = false,  // an idempotency key, so it's known not to be a repeat
}

pub type Command =
  | report(Vehicle, Report)
  | ask_release
  | delay(Delay, Note)
  | hold(Note)
  | lift_hold
  | cancel(Note)
  | withdraw_post(Size)  // the driver who confirmed this escort's junction is being taken off it

pub type Refusal =
  | out_of_turn
  | not_released
  | truck_is_held
  | not_in_bay
  | wrong_headroom
  | needs_key
  | no_such_point
  | truck_in_junction
  | run_is_over

// A command that's sent to a run. The promises of `Progress.apply` are its methods, and their
// `next` is the progress that it leaves.
spec data Step { plan: Plan, was: Progress, command: Command, now: Moment }

spec fn Step.reports(self, vehicle: Vehicle, status: Status, point: Int) -> Bool {
  @command is :report(by, report)
    and by == vehicle
    and report.status == status
    and report.point == point
}

// That leaves out admitting the truck to a junction, and the escorts that the truck leaves behind.
spec fn Step.moves_no_other_vehicle(self, next: Progress) -> Bool {
  is_from_truck = @command is :report(:truck, _) | :ask_release
  (is_from_truck or next.stage == @was.stage or next.stage is :admitted)
    and every number, escort in @was.escorts {
      next.escorts[number] == escort
        or (@command is :report(:escort(by), _) and by == number)
        or (@command == :withdraw_post(number) and next.escorts[number].stage is :in_front)
        or (next.point > @was.point and escort.posts.first() == @was.point)
    }
}

// The orders are only as safe as the facts here, so the claims say how each fact can come about.
pub fn Progress.apply(edit self, plan: Plan, command: Command, now: Moment) {
  spec was = old self
  spec step = Step { plan, was, command, now }
  claim if fails { identical(self, was) }
  claim @escorts.size == was.escorts.size
  claim if was.is_covered(plan) { @is_covered(plan) }
  claim step.moves_no_other_vehicle(self)

  // The truck, in progress/truck.stet
  claim if step.obeys_truck_order() { succeeds }
  claim step.passes_point_only_when_told(self)
  claim step.stands_only_by_report(self)
  claim step.saves_when_truck_set_off(self)
  claim step.saves_safe_time_to_pull_out(self)
  claim if succeeds { step.admits_just_when_told_to_enter(self) }
  claim step.protects_admitted_truck(self)
  claim if step.reports_staying_out() { succeeds == step.may_stay_out() }
  claim if step.reports_staying_out() and succeeds { step.only_takes_back_arrival(self) }
  claim if step.asks_when_free_to_go() {
    succeeds and orders.for_truck(plan, self, now) is :leave(_)
  }

  // The escorts, in progress/escorts.stet
  claim if succeeds { step.confirms_only_by_own_report(self) }
  claim if succeeds { step.closes_only_when_told() }
  claim step.keeps_posts_confirmed(self)
  claim step.leaves_passed_escorts_behind(self)
  claim step.overtakes_only_when_told(self)
  claim if command is :report(:escort(number), report)
      and number < was.escorts.size
      and orders.for_escort(plan, was, number, now) returns order {
    if carries_out(report, order) { succeeds }
  }

  // The bridges, in progress/bridges.stet
  claim step.checks_only_high_bridges(self)
  claim if succeeds { step.keeps_escort_at_too_low_bridge(self) }
  claim if succeeds and was.is_covered(plan) { step.goes_by_latest_height(self) }
  claim step.undoes_correction_only_with_key(self)
  claim if was.is_covered(plan) and step.correction() is some((number, report, cm)) {
    succeeds == step.may_take_correction(number, report, cm) and @escorts == was.escorts
  }

  // The delays, in progress/delays.stet. To refuse one would release the truck without it.
  claim if step.is_delay_on_route() { fails == was.is_over(plan) }
  claim if succeeds { step.keeps_latest_delays(self) }

  // The planner, in progress/planner.stet
  claim if command is :hold(_) | :lift_hold { fails == was.is_over(plan) }
  claim if command is :cancel(_) { fails == (was.is_over(plan) or was.stage is :admitted) }
  claim if succeeds { step.holds_and_cancels_just_when_told(self) }
  claim if succeeds { step.withdraws_post_safely(self) }

  // The last escorts may still be leaving their posts when the truck arrives.
  if @is_canceled or (@has_arrived(plan) and command is not :report(_, _)) {
    fail Refusal.run_is_over
  }

  match command {
    :report(:truck, report) => @move_truck(plan, report, now)
    :report(:escort(number), Report { point, status: :cleared, headroom_cm: some(cm), has_key })
      if @may_correct(plan, number, point) => @correct_bridge(plan, point, cm, has_key)
    :report(:escort(number), report) => @move_escort(plan, number, report, now)
    :ask_release => @ask_release(plan, now)
    :delay(delay, _) => @expect_delay(plan, delay)
    :hold(_) => @is_held_by_planner = true
    :lift_hold => @is_held_by_planner = false
    :cancel(_) => @cancel()
    :withdraw_post(number) => @withdraw_post(plan, number, now)
  }

  is_at_junction = plan.route[@point].kind is :junction
  if is_at_junction and orders.for_truck(plan, self, now) is :proceed { @stage = :admitted }
}

// The progress that a command leads to, in a form that claims can name.
pub fn Progress.after(self, plan: Plan, command: Command, now: Moment) -> Progress {
  var next = copy self
  next.apply(plan, command, now)
  next
}
