import ./plans { Plan }
import ./towns { Rim, Town }

// What a journey is doing in each of its first minutes, as the number of the leg and the leg.
fn diary(journey: Journey, rim: Int) -> List<(Int, Leg)> {
  var minutes = List<(Int, Leg)>()
  for at, leg in journey.legs { minutes.grow_by(leg.minutes, (at, leg)) }
  copy minutes[..rim]
}

fn expect_same_as_model(file: Str, rim: Rim) {
  planned = Plan.of(file).journeys
  var near = List<Int>(), groups = List<List<Int>>()
  for at, journey in planned {
    if journey.minutes <= rim {
      near.push(at)
    } else if groups.find_where(group => diary(planned[group[0]], rim) == diary(journey, rim))
        is some(known) {
      groups[known].push(at)
    } else {
      groups.push([at])
    }
  }

  split = CloseUp.of(planned, rim) else {
    expect near.is_empty() or groups.is_empty()
    return
  }

  expect not near.is_empty() and not groups.is_empty()
  expect split.near.map(at => Int(at)) == near
  expect split.groups.map(group => group.map(at => Int(at))) == groups
}

test "far journeys leave together if they do the same in every minute" (town: Town, rim: Rim) {
  expect_same_as_model(town.full_file(), rim)
}

test "far journeys leave together in trees with many forks" (seed: u32, rim: Rim) {
  expect_same_as_model(towns.seeded_bush_file(seed, 30, longest: 4), rim)
}
