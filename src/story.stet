// The script of the show: the opening, a stop at each shop, and the finale.
import random
import ./canvas { Paint }
import ./canyon { Canyon }
import ./cuts { Bit }
import ./decoys { Decoy }
import ./feints { Distraction, Feint }
import ./finale
import ./heist { Theft }
import ./loot { Letter }
import ./opening
import ./phrase { Phrase }
import ./scene { Film }
import ./shop { Shop }
import ./stage { Stage }
import ./stealing { Tempo }

type Stop = rob(Theft, Paint, Feint) | pass(Decoy)

// There's one letter for each of the phrase's, and no others.
spec fn spells(letters: [Letter], wanted: Phrase) -> Bool {
  loot.have_own_places(letters)
    and every letter in letters {
      letter.place < wanted.size and letter.glyph == wanted[letter.place] and letter.glyph != ' '
    }
    and every place in 0..wanted.size {
      wanted[place] == ' ' or any letter in letters { letter.place == place }
    }
}

// The last frame has the phrase's letters, each in view at its place in the note.
pub spec fn ends_with_note(film: Film, wanted: Phrase) -> Bool {
  film.scenes.last() is some(last)
    and spells(last.letters, wanted)
    and finale.lie_in_note(last.letters, wanted, last.left)
}

spec fn Stop.is_for(self, place: Int) -> Bool { self is :rob(theft, _, _) and theft.place == place }

// The same phrase and seed always give the same film, less the bits that are cut.
pub fn tell(wanted: Phrase, seed: Int, cut: [Bit] = []) -> Film {
  claim terminates
  claim ends_with_note(result, wanted)

  // Every draw is made as it would be for the full show, so a cut changes nothing that it keeps.
  var rng = random.new(seed)
  thefts = heist.plan(wanted, edit rng)
  stops = route(thefts, cut, edit rng)
  land = Canyon.new(thefts.size + decoys.slots(thefts.size).size, edit rng).ending_after(stops.size)
  shops = List.filled_by(stops.size, index => build_shop(stops[index], index, land))
  first_distraction = rng.below(Distraction.all.size)

  spec unrobbed = shops
  var set = Stage.new(land, shops)
  set.tally = stealing.shopping_list(wanted, [])
  if not cut.has(:opening) { opening.poke_nose_in(edit set) }
  for index, stop in stops {
    invariant set.has_signs_of(unrobbed, index)
    invariant every place: Size {
      if stops[..index].count(done => done.is_for(place)) > 0 {
        place < wanted.size and set.haul.get(place) == wanted[place]
      } else {
        not set.haul.has(place)
      }
    }

    match stop {
      :pass(decoy) => decoy.pass_by(edit set, index)
      :rob(theft, _, feint) => {
        turn = set.letters.size
        if cut.has(:feint(turn)) {
          feints.catch_off_guard(edit set, index)

          // A passed shop's caption would contradict this theft, and no feint's is coming to
          // replace it. A robbed shop's stays, since its joke needs the time.
          if index > 0 and stops[index - 1] is :pass(_) { set.caption = "" }
        } else {
          distraction = Distraction.all[(index + first_distraction) % Distraction.all.size]
          feint.play(edit set, index, theft.joke.at, distraction)
        }

        tempo: Tempo = if cut.has(:reaction(turn)) { :hurried } else { :leisurely }
        stealing.steal(edit set, index, theft, wanted, tempo)
      }
    }
  }

  finale.spread_and_sink(edit set, wanted)
  prove spells(set.letters, wanted)
  set.film()
}

fn route(thefts: [Theft], cut: [Bit], edit rng: random.Rng) -> List<Stop> {
  claim every place: Size {
    result.count(stop => stop.is_for(place)) == thefts.count(theft => theft.place == place)
  }

  claim every stop in result {
    if stop is :rob(theft, _, _) { thefts.has(theft) }
  }

  paints = heist.paints(edit rng)
  routines = feints.deal(thefts.size, edit rng)
  var stops = List<Stop>()
  for index, slot in decoys.scatter(thefts.size, edit rng) {
    if slot is some(decoy) and not cut.has(:decoy(index)) { stops.push(:pass(decoy)) }
    stops.push(:rob(thefts[index], paints[index], routines[index]))
  }

  stops
}

fn build_shop(stop: Stop, index: Int, land: Canyon) -> Shop {
  left = canyon.shop_left(index)
  match stop {
    :rob(theft, paint, _) => Shop.new(left, land.bank(left), theft.joke.sign, theft.joke.at, paint)
    :pass(decoy) => Shop.new(left, land.bank(left), decoy.sign, 0, decoy.paint())
  }
}
