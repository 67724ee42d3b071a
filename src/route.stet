// Decides where the flood stops, and what it does at each shop, before anything is filmed.
import random
import ./canvas { Paint }
import ./canyon { Canyon }
import ./cuts { Bit }
import ./decoys { Decoy }
import ./feints { Approach, Distraction }
import ./heist { Theft }
import ./phrase { Phrase }
import ./shop { Shop }
import ./stealing { Tempo }

pub data Robbery { theft: Theft, paint: Paint, approach: Approach, tempo: Tempo }

pub type Stop = rob(Robbery) | pass(Decoy)

pub spec fn Stop.is_for(self, place: Int) -> Bool {
  self is :rob(robbery) and robbery.theft.place == place
}

// Returns the canyon, and a stop for each of its shops.
pub fn plan(wanted: Phrase, seed: Int, cut: [Bit]) -> (Canyon, List<Stop>) {
  // There's one robbery for each letter of the phrase, and no others.
  claim every place: Size {
    result.1.count(stop => stop.is_for(place))
      == if place < wanted.size and wanted[place] != ' ' { 1 } else { 0 }
  }

  // Each takes the very letter that's needed.
  claim every stop in result.1 {
    if stop is :rob(Robbery { theft, .. }) {
      theft.place < wanted.size and theft.joke.sign[theft.joke.at] == wanted[theft.place]
    }
  }

  // Every draw is made as it would be for the full show, so a cut changes nothing that it keeps.
  // To reorder the draws would change every seed's show.
  var rng = random.new(seed)
  thefts = heist.plan(wanted, edit rng)
  paints = heist.paints(edit rng)
  routines = feints.deal(thefts.size, edit rng)
  passed = decoys.scatter(thefts.size, edit rng)
  land = Canyon.new(thefts.size + decoys.slots(thefts.size).size, edit rng)
  first_distraction = rng.below(Distraction.all.size)

  var stops = List<Stop>()
  for turn, theft in thefts {
    invariant every place: Size {
      stops.count(stop => stop.is_for(place)) == thefts[..turn].count(done => done.place == place)
    }

    decoy: Decoy? = if cut.has(:decoy(turn)) { none } else { passed[turn] }
    if decoy is some(kept) { stops.push(:pass(kept)) }

    distraction = Distraction.all[(stops.size + first_distraction) % Distraction.all.size]
    approach: Approach = if cut.has(:feint(turn)) {
      :off_guard(is_after_decoy: decoy is not none)
    } else {
      :feint(routines[turn], distraction)
    }

    tempo: Tempo = if cut.has(:reaction(turn)) { :hurried } else { :leisurely }
    stops.push(:rob(Robbery { theft, paint: paints[turn], approach, tempo }))
  }

  (land.ending_after(stops.size), stops)
}

// The shop at each stop, before any is robbed.
pub fn build_shops(stops: [Stop], land: Canyon) -> List<Shop> {
  List.filled_by(stops.size, index => build_shop(stops[index], index, land))
}

fn build_shop(stop: Stop, index: Int, land: Canyon) -> Shop {
  left = canyon.shop_left(index)
  match stop {
    :rob(Robbery { theft, paint, .. }) =>
      Shop.new(left, land.bank(left), theft.joke.sign, theft.joke.at, paint)
    :pass(decoy) => Shop.new(left, land.bank(left), decoy.sign, 0, decoy.paint())
  }
}
