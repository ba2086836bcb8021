// Generated neighborhoods, and a slow model of their travel times that shares no code with the
// program.
import random

// There are only a few places, so that walks and lines often meet. Place 0 is the home.
pub type Spot = Int where 0 <= it <= 6
pub type Minutes = Int where 1 <= it <= 9
pub type Wait = Int where 0 <= it <= 6

// A close-up's minutes, which are few enough that a generated town has some destinations beyond.
pub type Rim = Int where 1 <= it <= 20

pub data Hop { to: Spot, minutes: Minutes, is_two_way: Bool }
pub data Chain { start: Spot, hops: List<Hop> } where hops.size <= 8
pub data Service { wait: Wait, chain: Chain }

pub data Town { walks: List<Chain>, services: List<Service> }
  where walks.size <= 3, services.size <= 4

// The format has no way to link a place to itself, so this leaves out such hops.
fn Chain.real_hops(self) -> List<Hop> {
  var hops = List<Hop>()
  for hop in @hops {
    if hop.to != (hops.last()?.to else @start) { hops.push(hop) }
  }

  hops
}

fn Chain.text(self) -> Text {
  var text = "P{@start}"
  for hop in @real_hops() {
    text.add(" -{hop.minutes}{if hop.is_two_way { "-" } else { ">" }} P{hop.to}")
  }

  text
}

pub fn Town.file(self, destinations: [Int]) -> Text {
  var text = "home P0\n"
  for walk in @walks {
    if not walk.real_hops().is_empty() { text.add("walk {walk.text()}\n") }
  }

  for at, service in @services {
    if service.chain.real_hops().is_empty() { continue }
    text.add("line L{at}\nwait {service.wait}\nstops {service.chain.text()}\n")
  }

  for spot in destinations { text.add("destination P{spot}\n") }
  text
}

// Going from one place to another along one chain, without leaving it.
data Trip { from: Int, to: Int, cost: Cost }

// The minutes, the boardings and the minutes of walking, in the order in which they matter.
pub type Cost = (Int, Int, Int)

// A walk has no `wait`.
fn Chain.trips(self, wait: Int?) -> List<Trip> {
  var hops = @real_hops()
  if hops.last()?.to == @start { hops += copy hops }  // Twice around covers every trip on a loop.
  stops = [Int(@start)][..] + hops.map(hop => Int(hop.to))

  var trips = List<Trip>()
  for first in 0..hops.size {
    for last in first + 1..stops.size {
      between = hops[first..last]
      minutes = between.sum(hop => Int(hop.minutes))
      cost = if wait is some(waiting) { (waiting + minutes, 1, 0) } else { (minutes, 0, minutes) }
      trips.push(Trip { from: stops[first], to: stops[last], cost })
      if between.all(hop => hop.is_two_way) {
        trips.push(Trip { from: stops[last], to: stops[first], cost })
      }
    }
  }

  trips
}

// The least cost of each place that can be reached, where a whole ride has one wait.
pub fn Town.least_costs(self) -> Map<Int, Cost> {
  trips = @walks.flat_map(walk => walk.trips(none))
    + @services.flat_map(service => service.chain.trips(service.wait))

  var costs = Map<Int, Cost>()
  costs[0] = (0, 0, 0)
  for _ in 0..7 {
    for trip in trips {
      before = costs.get(trip.from) else continue
      after = (before.0 + trip.cost.0, before.1 + trip.cost.1, before.2 + trip.cost.2)
      if costs.get(trip.to) is some(known) and known <= after { continue }
      costs[trip.to] = after
    }
  }

  costs
}

// A file in which every place that can be reached is a destination.
pub fn Town.full_file(self) -> Text { @file(@least_costs().keys()) }

// A larger neighborhood that's already a tree. Each item adds a place, which is reached from an
// earlier one by a walk or by a line.
pub data Twig { from: u8, minutes: Minutes, wait: Wait?, is_destination: Bool }

pub fn bush_file(twigs: [Twig]) -> Text {
  var text = "home P0\ndestination P{twigs.size}\n"
  for at, twig in twigs {
    link = "P{Int(twig.from) % (at + 1)} -{twig.minutes}- P{at + 1}"
    text.add(
      if twig.wait is some(wait) {
        "line L{at}\nwait {wait}\nstops {link}\n"
      } else {
        "walk {link}\n"
      }
    )
    if twig.is_destination { text.add("destination P{at}\n") }
  }

  text
}

// A bush of this size that's the same on every run.
pub fn seeded_bush_file(seed: Int, size: Size, longest: Minutes = 9) -> Text {
  var rng = random.new(seed)
  bush_file(List.filled_by(size, _ => Twig {
    from: u8(rng.below(256)),
    minutes: 1 + rng.below(longest),
    wait: if rng.below(3) == 0 { rng.below(7) } else { none },
    is_destination: rng.below(3) > 0,
  }))
}

// One far destination makes the scale so small that the others' dots all overlap.
pub fn crowded_file(shop_count: Size) -> Text {
  var file = "home A\nwalk A -9000- Far\ndestination Far\n"
  for n in 0..shop_count {
    file.add("walk A -1- Corner Shop {n}\ndestination Corner Shop {n}\n")
  }

  file
}

// Eight errands within ten minutes, and a commute of up to 69.
pub const wren_road = """
  home Flat 3, 27 Wren Road
  walk Flat 3, 27 Wren Road -1- Wren Road corner -1- Corner Shop
  walk Wren Road corner -2- Pharmacy -1- Post Office
  walk Wren Road corner -2- High Street stop -1- Café Müller
  walk Flat 3, 27 Wren Road -2- Playground
  walk Flat 3, 27 Wren Road -4- Little Acorns Nursery -3- St Mary's Primary School
  walk High Street stop -3- Doctor's Surgery
  walk High Street stop -14- Eastgate Station
  line 12
   wait 6
   stops High Street stop -2- Baker Street -2- Eastgate Station -3- Retail Park -4- Academy Gates -5- Infirmary
  line 12A
   wait 8
   stops High Street stop -2- Baker Street -2- Eastgate Station -4- Leisure Centre
  line Coast Line
   wait 8
   stops Eastgate Station -9- Millford -14- City Central -25- Airport
  line Tram
   wait 0
   stops City Central -3- Cathedral -4- Business Quarter
  walk Academy Gates -2- Eastgate Academy
  walk Business Quarter -3- Office
  walk Cathedral -4- University
  walk Retail Park -2- Supermarket
  destination Corner Shop
  destination Pharmacy
  destination Post Office
  destination Café Müller
  destination Playground
  destination Little Acorns Nursery
  destination St Mary's Primary School
  destination Doctor's Surgery
  destination Supermarket
  destination Eastgate Academy
  destination Infirmary
  destination Leisure Centre
  destination City Central
  destination Office
  destination University
  destination Airport
  """

// At minute 5, journeys walk on from the square, wait 3 minutes there, or board at once.
pub const square = """
  home Home
  walk Home -2- Bakery -3- Square -4- Park
  line Tram
    wait 0
    stops Square -6- Museum
  line Bus 4
    wait 3
    stops School -5- Square -7- Work
  destination Work
  destination Park
  destination Bakery
  destination Museum
  destination School
  """
