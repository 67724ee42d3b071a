// The script of the show: the opening, a stop at each shop, and the finale.
import ./cuts { Bit }
import ./finale
import ./loot { Letter }
import ./opening
import ./phrase { Phrase }
import ./route { Stop }
import ./scene { Film }
import ./stage { Stage }
import ./stealing

// There's one letter for each of the phrase's, and no others.
spec fn spells(letters: [Letter], wanted: Phrase) -> Bool {
  loot.have_own_places(letters)
    and every letter in letters {
      letter.place < wanted.size and letter.glyph == wanted[letter.place] and letter.glyph != ' '
    }
    and every place in 0..wanted.size {
      wanted[place] == ' ' or any letter in letters { letter.place == place }
    }
}

// The last frame has the phrase's letters, each in view at its place in the note.
pub spec fn ends_with_note(film: Film, wanted: Phrase) -> Bool {
  film.scenes.last() is some(last)
    and spells(last.letters, wanted)
    and finale.lie_in_note(last.letters, wanted, last.left)
}

// The haul has the letter of the phrase that each of these stops is for, and no others.
spec fn is_haul_of(haul: SpecMap<Size, u8>, stops: [Stop], wanted: Phrase) -> Bool {
  every place: Size {
    if stops.count(stop => stop.is_for(place)) > 0 {
      place < wanted.size and haul.get(place) == wanted[place]
    } else {
      not haul.has(place)
    }
  }
}

// The same phrase and seed always give the same film, less the bits that are cut.
pub fn tell(wanted: Phrase, seed: Int, cut: [Bit] = []) -> Film {
  claim terminates
  claim ends_with_note(result, wanted)

  (land, stops) = route.plan(wanted, seed, cut)
  var set = Stage.new(land, route.build_shops(stops, land))
  spec unrobbed = set.shops
  set.tally = stealing.shopping_list(wanted, [])
  if not cut.has(:opening) { opening.poke_nose_in(edit set) }
  for index, stop in stops {
    invariant set.has_signs_of(unrobbed, index)
    invariant is_haul_of(set.haul, stops[..index], wanted)

    match stop {
      :pass(decoy) => decoy.pass_by(edit set, index)
      :rob(robbery) => {
        robbery.approach.play(edit set, index, robbery.theft.joke.at)
        stealing.steal(edit set, index, robbery.theft, wanted, robbery.tempo)
      }
    }
  }

  finale.spread_and_sink(edit set, wanted)
  prove spells(set.letters, wanted)
  set.film()
}
