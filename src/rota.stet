// Shares a route's posts among its escorts.
//
// The escorts in front of the truck form a queue. A junction takes those at its head, and they're
// behind the truck once it has crossed. At a passing place they overtake, and join the back of the
// queue. Checking a bridge leaves an escort in front, so the head of the queue does that on its
// way.
import ./plan { Plan }

// This point needs more escorts than can be in front of the truck by then.
pub data TooFewEscorts { point: Int }

// Returns each escort's posts, in the order of the route.
pub fn share_posts(plan: Plan) -> List<List<Size>> {
  var posts = List.filled(plan.escorts, List<Size>())
  var in_front = Deque<Int>(), behind = List<Int>()
  for escort in 0..plan.escorts { in_front.push_back(escort) }

  for at, point in plan.route {
    match point.kind {
      :junction => for _ in 0..point.escorts {
        escort = in_front.pop_front() else fail TooFewEscorts { point: at }
        posts[escort].push(at)
        behind.push(escort)
      }
      :low_bridge => {
        escort = in_front.first() else fail TooFewEscorts { point: at }
        posts[escort].push(at)
      }
      :bay | :passing_place => if point.is_passing_place() {
        for escort in behind { in_front.push_back(escort) }
        behind.clear()
      }
    }
  }

  posts
}
