// Which of a few homes each cell can walk to, kept up to date as the ground changes. That tells
// whether a change would join two homes, without a search of the whole map for each one.
import ./grid { Grid, Spot }
import ./repairs { differ_only_at }
import ./terrain { Terrain }
import ./walking { Walk, can_stand, can_walk, is_step, is_walk, walk_along, walks_meet }

// A cell that can walk to a home has a post, which points one step along some way there.
data Post { home: Spot, next: Spot, steps: Size }
type Posts = Grid<Post?>

pub type Territories { pub readonly homes: List<Spot>, posts: Posts }

// Two homes that could be walked between.
pub data Meeting { one: Spot, other: Spot }

pub spec fn Territories.fit(self, ground: Grid<Terrain>) -> Bool {
  are_posts(@posts, @homes, ground)
    and lead_on(@posts, ground, [])
    and have_spread(@posts, ground, [])
}

// A home may be listed more than once.
pub spec fn are_apart(homes: [Spot], ground: Grid<Terrain>) -> Bool {
  every one in homes {
    every other in homes { one == other or not can_walk(ground, one, other) }
  }
}

pub fn Territories.new(ground: Grid<Terrain>, homes: [Spot]) -> Territories {
  proved require every home in homes { can_stand(ground, home) }
  proved require are_apart(homes, ground)
  claim result.homes == homes and result.fit(ground)

  // So no two homes are side by side.
  prove every one in homes {
    every other in homes { not is_step(one, other) }
  } by {
    if is_step(one, other) { walk_along(ground, Walk { path: [one, other] }, one, other) }
  }

  var posts = Posts.filled_by(ground.width, ground.height, spot => {
    if homes.has(spot) { Post { home: spot, next: spot, steps: 0 } } else { none }
  })

  var frontier = List<Spot>()
  for done, home in homes {
    invariant every spot: Spot {
      every i in 0..done { not is_step(spot, homes[i]) or frontier.has(spot) }
    }

    frontier.extend(home.beside())
  }

  spread(edit posts, homes, ground, edit frontier) catch _ { panic("the homes weren't apart") }
  Territories { homes, posts }
}

pub fn Territories.home_of(self, spot: Spot) -> Spot? { post_at(@posts, spot)?.home }

// Goes from one ground to another that differs only at these spots, unless that joins two homes.
pub fn Territories.follow(edit self, before: Grid<Terrain>, after: Grid<Terrain>, spots: [Spot])
    fails Meeting {
  proved require @fit(before) and differ_only_at(before, after, spots)
  proved require every home in @homes { can_stand(after, home) }
  claim @homes == old @homes and @fit(if succeeds { after } else { before })
  claim if fails meeting { is_meeting(meeting, @homes, after) }

  var frontier: List<Spot> = spots
  withdraw(edit @posts, @homes, after, spots, edit frontier)
  spread(edit @posts, @homes, after, edit frontier) catch meeting {
    // Going back the same way is much quicker than keeping a copy of every post.
    frontier.extend(spots)
    withdraw(edit @posts, @homes, before, spots, edit frontier)
    spread(edit @posts, @homes, before, edit frontier) catch _ { panic("the homes were apart") }
    fail meeting
  }
}

pub spec fn is_meeting(meeting: Meeting, homes: [Spot], ground: Grid<Terrain>) -> Bool {
  Meeting { one, other } = meeting
  one != other and homes.has(one) and homes.has(other) and can_walk(ground, one, other)
}

// Takes down each post whose way home has been cut at these spots, and adds its cell to the
// frontier.
fn withdraw(
  edit posts: Posts,
  homes: [Spot],
  ground: Grid<Terrain>,
  take unsure: List<Spot>,
  edit frontier: List<Spot>,
) {
  proved require every home in homes { can_stand(ground, home) }
  proved require are_posts(posts, homes, ground)
  proved require lead_on(posts, ground, unsure) and have_spread(posts, ground, frontier)
  claim are_posts(posts, homes, ground)
  claim lead_on(posts, ground, []) and have_spread(posts, ground, frontier)

  while unsure.pop() is some(spot) {
    invariant are_posts(posts, homes, ground)
    invariant lead_on(posts, ground, unsure) and have_spread(posts, ground, frontier)

    post = post_at(posts, spot) else continue
    if can_stand(ground, spot) and post_at(posts, post.next) is not none { continue }
    posts.set(spot, none)
    frontier.push(spot)
    unsure.extend(spot.beside())
  }
}

// Puts up a post in each cell that can walk to one, starting from the frontier.
fn spread(edit posts: Posts, homes: [Spot], ground: Grid<Terrain>, edit frontier: List<Spot>)
    fails Meeting {
  proved require are_posts(posts, homes, ground)
  proved require lead_on(posts, ground, []) and have_spread(posts, ground, frontier)
  claim are_posts(posts, homes, ground) and lead_on(posts, ground, [])
  claim if succeeds { have_spread(posts, ground, []) } else { have_spread(posts, ground, frontier) }
  claim if fails meeting { is_meeting(meeting, homes, ground) }

  var done = 0
  while done < frontier.size {
    invariant 0 <= done <= frontier.size and have_spread(posts, ground, frontier[done..])
    invariant are_posts(posts, homes, ground) and lead_on(posts, ground, [])

    spot = frontier[done]
    if can_stand(ground, spot)
        and post_at(posts, spot) is none
        and new_post(posts, homes, ground, spot) is some(post) {
      posts.set(spot, post)
      frontier.extend(spot.beside())
    }

    done += 1
  }
}

// Points to a post beside the cell, if there is one. They all have to have the same home.
fn new_post(posts: Posts, homes: [Spot], ground: Grid<Terrain>, spot: Spot) -> Post? fails Meeting {
  proved require are_posts(posts, homes, ground) and lead_on(posts, ground, [])
  proved require can_stand(ground, spot)
  claim if fails meeting { is_meeting(meeting, homes, ground) }
  claim if succeeds and result is some(post) {
    is_step(spot, post.next) and post_at(posts, post.next) is some(next) and next.steps < post.steps
  }

  claim if succeeds {
    every near: Spot {
      if is_step(spot, near) and post_at(posts, near) is some(post) { result?.home == post.home }
    }
  }

  var found: Post? = none
  for near in spot.beside() {
    post = post_at(posts, near) else continue
    if found is some(first) and first.home != post.home {
      proof homes_meet(posts, homes, ground, spot, first.next, near)
      fail Meeting { one: first.home, other: post.home }
    }

    if found is none {
      found = Post { home: post.home, next: near, steps: post.steps + 1 }
    }
  }

  found
}

fn post_at(posts: Posts, spot: Spot) -> Post? {
  if posts.has(spot) { posts.at(spot) } else { none }
}

// Each home has its own post, no post points to one that's as far off, and two that are side by
// side have the same home.
spec fn are_posts(posts: Posts, homes: [Spot], ground: Grid<Terrain>) -> Bool {
  posts.width == ground.width
    and posts.height == ground.height
    and (every home in homes { post_at(posts, home) == Post { home, next: home, steps: 0 } })
    and (every spot: Spot {
      if post_at(posts, spot) is some(post) {
        homes.has(post.home)
          and (spot == post.home
            or (is_step(spot, post.next)
              and if post_at(posts, post.next) is some(next) { next.steps < post.steps }))
      }
    })
    and every spot: Spot {
      every near: Spot {
        if is_step(spot, near)
            and post_at(posts, spot) is some(post)
            and post_at(posts, near) is some(other) {
          post.home == other.home
        }
      }
    }
}

// Apart from the unsure ones, each post can be stood at, and points to a cell that has one.
spec fn lead_on(posts: Posts, ground: Grid<Terrain>, unsure: [Spot]) -> Bool {
  every spot: Spot {
    if post_at(posts, spot) is some(post) and not unsure.has(spot) {
      can_stand(ground, spot) and post_at(posts, post.next) is not none
    }
  }
}

// Apart from the frontier, each cell that can be stepped to from a post has one too.
spec fn have_spread(posts: Posts, ground: Grid<Terrain>, frontier: [Spot]) -> Bool {
  every spot: Spot {
    every near: Spot {
      if is_step(spot, near) and post_at(posts, near) is not none and can_stand(ground, spot) {
        post_at(posts, spot) is not none or frontier.has(spot)
      }
    }
  }
}

// A cell beside a post can walk to that post's home.
proof fn leads_home(posts: Posts, homes: [Spot], ground: Grid<Terrain>, spot: Spot, near: Spot) {
  require are_posts(posts, homes, ground) and lead_on(posts, ground, [])
  require can_stand(ground, spot) and is_step(spot, near) and post_at(posts, near) is not none
  claim if post_at(posts, near) is some(post) { can_walk(ground, post.home, spot) }
  decreases post_at(posts, near)?.steps else 0

  post = post_at(posts, near) else return
  if near != post.home {
    leads_home(posts, homes, ground, near, post.next)
    walk_along(ground, Walk { path: [spot, near] }, spot, near)
    walks_meet(ground, post.home, spot, near)
  }
}

proof fn homes_meet(
  posts: Posts,
  homes: [Spot],
  ground: Grid<Terrain>,
  spot: Spot,
  a: Spot,
  b: Spot,
) {
  require are_posts(posts, homes, ground) and lead_on(posts, ground, [])
  require can_stand(ground, spot) and is_step(spot, a) and is_step(spot, b)
  claim if post_at(posts, a) is some(one) and post_at(posts, b) is some(other) {
    can_walk(ground, one.home, other.home)
  }

  (some(one), some(other)) = (post_at(posts, a), post_at(posts, b)) else return

  // Both homes can walk to the cell between the two posts.
  leads_home(posts, homes, ground, spot, a)
  leads_home(posts, homes, ground, spot, b)
  walks_meet(ground, one.home, other.home, spot)
}

// While the territories fit the ground, no two homes can be walked between.
pub proof fn homes_are_apart(
  territories: Territories,
  ground: Grid<Terrain>,
  one: Spot,
  other: Spot,
) {
  require territories.fit(ground) and territories.homes.has(one) and territories.homes.has(other)
  claim if can_walk(ground, one, other) { one == other }

  prove every walk: Walk {
    if is_walk(ground, walk.path, one, other) { one == other }
  } by {
    if is_walk(ground, walk.path, one, other) {
      stays_in_territory(territories, ground, walk.path, walk.path.size - 1)
    }
  }
}

proof fn stays_in_territory(
  territories: Territories,
  ground: Grid<Terrain>,
  path: [Spot],
  at: Int,
) {
  require 0 <= at < path.size and is_walk(ground, path, path[0], path[path.size - 1])
  require territories.fit(ground) and territories.homes.has(path[0])
  claim post_at(territories.posts, path[at])?.home == path[0]
  decreases at

  if at > 0 { stays_in_territory(territories, ground, path, at - 1) }
}

// A cell has a home just if it can be walked to from there.
pub proof fn home_is_in_reach(
  territories: Territories,
  ground: Grid<Terrain>,
  home: Spot,
  spot: Spot,
) {
  require territories.fit(ground)
  claim (territories.home_of(spot) == home)
    == (territories.homes.has(home) and can_walk(ground, home, spot))

  if post_at(territories.posts, spot) is some(post) {
    if spot == post.home {
      walk_along(ground, Walk { path: [spot] }, spot, spot)
    } else {
      leads_home(territories.posts, territories.homes, ground, spot, post.next)
    }
  }

  if not territories.homes.has(home) { return }
  prove every walk: Walk {
    if is_walk(ground, walk.path, home, spot) { territories.home_of(spot) == home }
  } by {
    if is_walk(ground, walk.path, home, spot) {
      stays_in_territory(territories, ground, walk.path, walk.path.size - 1)
    }
  }
}
