// The neighborhood around one home, as the listing editor describes it.
import unicode

pub type PlaceId = index of Places.names
pub type LineId = index of Network.lines

pub data Network {
  places: Places,
  home: PlaceId,
  walks: List<Link>,
  lines: List<Line>,
  destinations: List<PlaceId>,
}
  where places.has(home),
    every walk in walks { places.has(walk.from) and places.has(walk.to) },
    every line in lines {
      every hop in line.hops { places.has(hop.from) and places.has(hop.to) }
    },
    every destination in destinations { places.has(destination) }

// A walk between two places, or a line's hop from one stop to the next.
pub data Link { from: PlaceId, to: PlaceId, minutes: u32, is_two_way: Bool }

// Each hop starts where the one before it ends.
pub data Line { name: Text, wait: u32, color: Color?, hops: List<Link> }
  where not hops.is_empty(), every at in 1..hops.size { hops[at].from == hops[at - 1].to }

// Red, green and blue, as in 0xd7263d.
pub type Color = Int where 0 <= it <= 0xffffff

pub type Places { pub readonly names: List<Text> = [], ids: Map<Text, PlaceId> = Map() }
  claim every key, place in @ids { Int(place) < @names.size and name_key(@names[place]) == key }

pub fn Places.new() -> Places { Places {} }

pub fn Places.has(self, place: PlaceId) -> Bool { Int(place) < @names.size }

pub fn Places.name(self, place: PlaceId) -> Str { @names[place] }

pub spec fn Places.is_called(self, place: PlaceId, name: Str) -> Bool {
  @names.get(Int(place)) is some(spelling) and name_key(spelling) == name_key(name)
}

// A place keeps the spelling that it was first given.
pub fn Places.find_or_add(edit self, name: Str) -> PlaceId {
  claim @is_called(result, name) and @names.starts_with(old @names)

  key = name_key(name)
  if @ids.get(key) is some(known) { return known }

  @names.push(name)
  place = PlaceId.at(@names, @names.size - 1)
  @ids[key] = place
  place
}

// Names have one key if they differ only in case, in extra spaces, in the curl of an apostrophe or
// in characters that can't be seen. Those stay in the name that's shown, since some scripts need
// them.
pub fn name_key(name: Str) -> Text {
  var visible = ""
  for char in name.chars {
    if unicode.is_default_ignorable(char) { continue }
    visible.push_char(if char is '‘' | '’' { '\'' } else { char })
  }

  unicode.name_key(unicode.words(visible).join(" "))
}

// One step of a journey. It starts where the step before it ended, or at home. A ride covers one
// hop, so that a rider who gets off early still has the same first legs as one who stays on.
pub data Leg { way: Way, to: PlaceId, minutes: u32 }
pub type Way = walk | wait(LineId) | ride(LineId)
