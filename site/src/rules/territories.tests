import ./chance { Seed, roll }
import ./helpers { levels_of, scribble, sketch_of }
import ./homes { find_homes }
import ./plain { steps_from }

fn reach_of(ground: Grid<Terrain>, home: Spot) -> Map<(Int, Int), Int> {
  steps_from(levels_of(ground), home.x, home.y)
}

test "through any run of changes, the territories are what a plain search finds" (seed: Seed) {
  sketch = sketch_of(scribble(seed, 7, 6, "~.", mark_count: 4).join(" "))
  homes = find_homes(sketch).map(home => sketch.marks[home].spot)
  var ground = copy sketch.ground, territories = Territories(ground, homes)
  for turn in 0..20 {
    dice = List.filled_by(3, i => Spot { x: turn, y: i })
    spots = dice
      .map(die => Spot { x: roll(seed, die, 7), y: roll(seed, die, 6, draw: 1) })
      .filter(spot => not homes.has(spot))
    var after = copy ground
    for spot in spots {
      after.set(spot, if can_stand(ground, spot) { :rock } else { :forest })
    }

    joins = homes.any(one => {
      reach = reach_of(after, one)
      homes.any(other => other != one and reach.has((other.x, other.y)))
    })

    if joins {
      expect territories.follow(ground, after, spots) fails Meeting { .. }
    } else {
      territories.follow(ground, after, spots)
      ground = after
    }

    for home in homes {
      reach = reach_of(ground, home)
      for spot in ground.spots() {
        expect (post_at(territories.posts, spot)?.home == home) == reach.has((spot.x, spot.y))
      }
    }
  }
}
