// Checks the names that were read against the file's `place` rows.
//
// A name is `declared` only if it has such a row. It's `meant` if it's declared, or is in a `home`
// row that `--home` stands in for. The home and the destinations need to be neither.
import ./arrows
import ./mistakes { Mistake, Source }
import ./network { Network, PlaceId, name_key }

// Each name that should have been declared, where it's first used, in that order.
pub data Undeclared { mistakes: List<Mistake> }

// Whether each place is the home, a destination or meant.
pub spec fn has_only(network: Network, meant: Set<Text>) -> Bool {
  every place: PlaceId {
    if is_on_the_way(network, place) { meant.has(name_key(network.places.name(place))) }
  }
}

spec fn is_on_the_way(network: Network, place: PlaceId) -> Bool {
  network.places.has(place) and place != network.home and not network.destinations.has(place)
}

// The home and the destinations have rows of their own, so any name will do, even 4-12-10.
// These are the other places, in the order in which they're first used.
fn places_on_the_way(network: Network) -> List<PlaceId> {
  claim every place: PlaceId { result.has(place) == is_on_the_way(network, place) }

  destinations = Set.of(network.destinations)
  var places = List<PlaceId>()
  for at in 0..network.places.names.size {
    place = PlaceId.at(network.places.names, at)
    if place != network.home and not destinations.has(place) { places.push(place) }
  }

  places
}

// This is the best that can be done for a file that declares nothing.
pub fn refuse_joined_names(network: Network, meant: Set<Text>, first_uses: Map<PlaceId, Source>) {
  for place in places_on_the_way(network) {
    name = network.places.name(place)
    if not arrows.seems_to_be_joined_names(name) or meant.has(name_key(name)) { continue }
    fail Mistake {
      source: first_uses[place],
      message: "{name} seems to have an arrow in it, so write that as in A -4- B",
    }
  }
}

pub fn refuse_undeclared(network: Network, meant: Set<Text>, first_uses: Map<PlaceId, Source>) {
  claim succeeds == has_only(network, meant)

  undeclared =
    places_on_the_way(network).filter(place => not meant.has(name_key(network.places.name(place))))
  if undeclared.is_empty() { return }
  fail Undeclared {
    mistakes: undeclared.map(place => {
      Mistake {
        source: first_uses[place],
        message: "{network.places.name(place)} isn't a declared place",
      }
    }),
  }
}
