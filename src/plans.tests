// Takes a town's file through the program's stages, for tests of what's drawn.
import ./close_up { CloseUp, Minutes }
import ./diagram { Diagram }
import ./journeys { Journey }
import ./network { Network }
import ./page { Page }
import ./reader

pub data Plan { network: Network, journeys: List<Journey> }

pub fn Plan.of(file: Str) -> Plan {
  network = reader.read(file)
  planned = journeys.plan(network)
  Plan { network, journeys: planned }
}

pub fn Plan.diagram(self) -> Diagram { Diagram.of(@network, @journeys) }

// These three are none unless some journey is near and some is far.
pub fn Plan.split(self, rim: Minutes) -> CloseUp? { CloseUp.of(@journeys, rim) }

pub fn Plan.close_up(self, rim: Minutes) -> Diagram? {
  Diagram.close_up(@network, @journeys, try @split(rim))
}

pub fn Plan.overview(self, rim: Minutes) -> Diagram? {
  Diagram.overview(@network, @journeys, try @split(rim))
}

pub fn Plan.page(self, split: CloseUp? = none) -> Page { Page.of(@network, @journeys, split) }
