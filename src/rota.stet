// Shares a route's posts among its escorts.
//
// The escorts in front of the truck form a queue. A junction takes those at its head, and they're
// behind the truck once it has crossed, along with any that started there. At a passing place they
// overtake, and join the back of the queue. Checking a bridge leaves an escort in front, so the
// head of the queue does that on its way.
import ./plan { Plan, Point }

// This point needs more escorts than can be in front of the truck by then.
pub data TooFewEscorts { point: Int }

// This marked bridge's escort can't get to it while the truck waits in the bay before it.
pub data OutOfReach { bridge: Int }

pub spec fn escorts_needed(point: Point) -> Int {
  match point.kind {
    :junction => point.escorts
    :low_bridge => 1
    :bay | :passing_place => 0
  }
}

// Whether an escort that had this post can be in front of the truck at a later point.
pub spec fn can_get_ahead(plan: Plan, post: Int, later: Int) -> Bool {
  plan.route.get(post)?.kind != :junction or plan.has_passing_place(post + 1, later)
}

// Whether an escort can be in front of the truck at this point, from where it starts.
spec fn can_start_for(plan: Plan, escort: Int, point: Int) -> Bool {
  escort + plan.escorts_behind < plan.escorts or plan.has_passing_place(0, point)
}

// Whether one escort can do all of these posts, in this order.
pub spec fn is_doable(plan: Plan, posts: [Size]) -> Bool {
  every j in 0..posts.size {
    every i in 0..j {
      posts[i] < posts[j] and can_get_ahead(plan, posts[i], posts[j])
    }
  }
}

// Returns each escort's posts, in the order of the route.
pub fn share_posts(plan: Plan) -> List<List<Size>> {
  claim if succeeds { result.size == plan.escorts }

  // Each hazard gets just as many different escorts as it needs, and no other point gets any.
  claim if succeeds {
    every at, point in plan.route { result.count(own => own.has(at)) == escorts_needed(point) }
  }

  claim if succeeds {
    every own in result {
      is_doable(plan, own) and every post in own { post < plan.route.size }
    }
  }

  // An escort that starts behind the truck has no post before a passing place.
  claim if succeeds {
    every escort, own in result {
      every post in own { can_start_for(plan, escort, post) }
    }
  }

  var posts = List.filled(plan.escorts, List<Size>())
  var in_front = Deque<Int>(), behind = List<Int>()
  for escort in 0..plan.escorts {
    invariant every other: Int {
      in_front.items().count_of(other) + behind.count_of(other)
        <= if 0 <= other < escort { 1 } else { 0 }
    }

    invariant every other in in_front.items() { can_start_for(plan, other, 0) }

    if plan.starts_behind(escort) { behind.push(escort) } else { in_front.push_back(escort) }
  }

  for at, point in plan.route {
    invariant is_shared_up_to(plan, at, 0, posts, in_front.items(), behind)

    match point.kind {
      :junction => for taken in 0..point.escorts {
        invariant is_shared_up_to(plan, at, taken, posts, in_front.items(), behind)

        spec queue = in_front.items()
        escort = in_front.pop_front() else fail TooFewEscorts { point: at }
        prove queue == [escort] + in_front.items()
        prove queue.count_of(escort) <= 1
        prove not in_front.items().has(escort) by {
          count_of_concat([escort], in_front.items(), escort)
          count_of_positive(in_front.items(), escort)
        }

        posts[escort].push(at)
        behind.push(escort)
      }
      :low_bridge => {
        escort = in_front.first() else fail TooFewEscorts { point: at }
        posts[escort].push(at)
      }
      :bay | :passing_place => if point.is_passing_place() {
        spec waiting = in_front.items()
        for done, escort in behind {
          invariant in_front.items() == waiting + behind[..done]

          in_front.push_back(escort)
        }

        behind.clear()
      }
    }
  }

  posts
}

// Whether the rota gave an escort this post, done or not. A run doesn't save who checked a bridge,
// so `share_posts` has to go on giving the same answer for a plan that's saved.
pub fn has_post(plan: Plan, escort: Size, point: Size) -> Bool {
  posts = share_posts(plan) catch _ { panic("a run's plan has enough escorts") }
  posts[escort].has(point)
}

spec fn has_passing_place_by_bay(plan: Plan, from: Int, bridge: Int) -> Bool {
  any bay in from..bridge {
    plan.route.get(bay)?.kind == :bay and plan.has_passing_place(from, bay + 1)
  }
}

// Whether an escort that's behind the truck at `from` can get to each marked bridge of its posts
// from there on, while the truck is still in the bay before it.
pub spec fn can_check_first(plan: Plan, from: Int, posts: [Size]) -> Bool {
  every post in posts {
    if post >= from and plan.route.get(post)?.check_first == true {
      has_passing_place_by_bay(plan, from, post)
    }
  }
}

// The same, from each junction that will leave it behind.
pub spec fn can_check_after_junctions(plan: Plan, posts: [Size]) -> Bool {
  every post in posts {
    if plan.route.get(post)?.kind == :junction { can_check_first(plan, post + 1, posts) }
  }
}

// Fails if the truck would wait in a bay for an escort that needs it to move on first.
pub fn check_marked_bridges(plan: Plan, posts: [Size], starts_behind: Bool) {
  proved require is_doable(plan, posts)
  claim if succeeds { can_check_after_junctions(plan, posts) }
  claim if succeeds and starts_behind { can_check_first(plan, 0, posts) }

  var behind_from: Size? = if starts_behind { 0 } else { none }
  for done, post in posts {
    invariant if starts_behind {
      behind_from is not none and can_check_first(plan, 0, posts[..done])
    }

    invariant every earlier in posts[..done] {
      if plan.route.get(earlier)?.kind == :junction { behind_from is some(last) and earlier < last }
    }

    point = plan.route[post]
    if point.check_first and behind_from is some(from) and not can_pass_by_bay(plan, from, post) {
      fail OutOfReach { bridge: post }
    }

    if point.kind is :junction { behind_from = post + 1 }
  }
}

// Whether an escort that's behind the truck at `from` can overtake at or before the bridge's bay.
fn can_pass_by_bay(plan: Plan, from: Size, bridge: Size) -> Bool {
  claim result == has_passing_place_by_bay(plan, from, bridge)

  road = plan.route[from..bridge]
  bay = road.find_last_where(point => point.kind is :bay) else return false
  road[..bay + 1].any(point => point.is_passing_place())
}

// The points before `at` have their escorts, and that point has `taken` of them so far.
spec fn is_shared_up_to(
  plan: Plan,
  at: Int,
  taken: Int,
  posts: [List<Size>],
  in_front: [Int],
  behind: [Int],
) -> Bool {
  posts.size == plan.escorts
    and 0 <= at <= plan.route.size
    and every escort: Int { in_front.count_of(escort) + behind.count_of(escort) <= 1 }
    and every own in posts {
      is_doable(plan, own) and every post in own { post < at or (post == at and taken > 0) }
    }
    and every escort, own in posts {
      every post in own { can_start_for(plan, escort, post) }
    }
    and every done in 0..at {
      posts.count(own => own.has(done)) == escorts_needed(plan.route[done])
    }
    and posts.count(own => own.has(at)) == taken
    and every escort in behind { 0 <= escort < posts.size }
    and every escort in in_front {
      0 <= escort < posts.size
        and can_start_for(plan, escort, at)
        and every post in posts[escort] { post < at and can_get_ahead(plan, post, at) }
    }
}
