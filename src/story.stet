// The script of the show: the opening, a stop at each shop, and the finale.
import random
import ./canvas { Paint }
import ./canyon { Canyon }
import ./cuts { Bit }
import ./decoys { Decoy }
import ./feints { Distraction, Feint }
import ./finale
import ./flood
import ./heist { Theft }
import ./jokes { Joke, Mood }
import ./loot { Letter }
import ./opening
import ./phrase { Phrase }
import ./scene { Film }
import ./shop { Pose, Shop }
import ./stage { Stage }

type Stop = rob(Theft, Paint, Feint) | pass(Decoy)

// There's one letter for each of the phrase's, and no others.
spec fn spells(letters: [Letter], wanted: Phrase) -> Bool {
  loot.have_own_places(letters)
    and every letter in letters {
      letter.place < wanted.size and letter.glyph == wanted[letter.place] and letter.glyph != ' '
    }
    and every place in 0..wanted.size {
      wanted[place] == ' ' or any letter in letters { letter.place == place }
    }
}

// The last frame has the phrase's letters, each in view at its place in the note.
pub spec fn ends_with_note(film: Film, wanted: Phrase) -> Bool {
  film.scenes.last() is some(last)
    and spells(last.letters, wanted)
    and finale.lie_in_note(last.letters, wanted, last.left)
}

spec fn Stop.is_for(self, place: Int) -> Bool { self is :rob(theft, _, _) and theft.place == place }

// The same phrase and seed always give the same film, less the bits that are cut.
pub fn tell(wanted: Phrase, seed: Int, cut: [Bit] = []) -> Film {
  claim terminates
  claim ends_with_note(result, wanted)

  // Every draw is made as it would be for the full show, so a cut changes nothing that it keeps.
  var rng = random.new(seed)
  thefts = heist.plan(wanted, edit rng)
  stops = route(thefts, cut, edit rng)
  land = Canyon.new(thefts.size + decoys.slots(thefts.size).size, edit rng).ending_after(stops.size)
  shops = List.filled_by(stops.size, index => build_shop(stops[index], index, land))
  first_distraction = rng.below(Distraction.all.size)

  spec unrobbed = shops
  var set = Stage.new(land, shops)
  set.tally = shopping_list(wanted, [])
  if not cut.has(:opening) { opening.poke_nose_in(edit set) }
  for index, stop in stops {
    invariant set.has_signs_of(unrobbed, index)
    invariant every place: Size {
      if stops[..index].count(done => done.is_for(place)) > 0 {
        place < wanted.size and set.haul.get(place) == wanted[place]
      } else {
        not set.haul.has(place)
      }
    }

    match stop {
      :pass(decoy) => decoy.pass_by(edit set, index)
      :rob(theft, _, feint) => {
        turn = set.letters.size
        if cut.has(:feint(turn)) {
          feints.catch_off_guard(edit set, index)

          // A passed shop's caption would contradict this theft, and no feint's is coming to
          // replace it. A robbed shop's stays, since its joke needs the time.
          if index > 0 and stops[index - 1] is :pass(_) { set.caption = "" }
        } else {
          distraction = Distraction.all[(index + first_distraction) % Distraction.all.size]
          feint.play(edit set, index, theft.joke.at, distraction)
        }

        if cut.has(:reaction(turn)) {
          grab(edit set, index, theft, wanted)
          run_off(edit set, index, theft, thefts.size)
        } else {
          pinch(edit set, index, theft, wanted)
          swell(edit set, thefts.size)
          react(edit set, index, theft.joke)
        }
      }
    }
  }

  finale.spread_and_sink(edit set, wanted)
  prove spells(set.letters, wanted)
  set.film()
}

fn route(thefts: [Theft], cut: [Bit], edit rng: random.Rng) -> List<Stop> {
  claim every place: Size {
    result.count(stop => stop.is_for(place)) == thefts.count(theft => theft.place == place)
  }

  claim every stop in result {
    if stop is :rob(theft, _, _) { thefts.has(theft) }
  }

  paints = heist.paints(edit rng)
  routines = feints.deal(thefts.size, edit rng)
  var stops = List<Stop>()
  for index, slot in decoys.scatter(thefts.size, edit rng) {
    if slot is some(decoy) and not cut.has(:decoy(index)) { stops.push(:pass(decoy)) }
    stops.push(:rob(thefts[index], paints[index], routines[index]))
  }

  stops
}

fn build_shop(stop: Stop, index: Int, land: Canyon) -> Shop {
  left = canyon.shop_left(index)
  match stop {
    :rob(theft, paint, _) => Shop.new(left, land.bank(left), theft.joke.sign, theft.joke.at, paint)
    :pass(decoy) => Shop.new(left, land.bank(left), decoy.sign, 0, decoy.paint())
  }
}

fn shopping_list(wanted: Phrase, taken: [Letter]) -> Text {
  var list = "Still to get: "
  if taken.size == phrase.letter_count(wanted) { return list + "nothing" }

  for place, glyph in wanted.bytes {
    list.push_char(if taken.any(letter => letter.place == place) { '·' } else { Char(glyph) })
  }

  list
}

fn pinch(edit set: Stage, index: Int, theft: Theft, wanted: Phrase) {
  proved require 0 <= index < set.shops.size and not set.shops[index].pose.is_looking
  proved require not set.haul.has(theft.place) and theft.joke.at < set.shops[index].sign.size
  claim set.haul
    == (old set.haul).with_entry(theft.place, (old set.shops)[index].sign[theft.joke.at])
  claim set.has_signs_of(old set.shops, index + 1)

  at = theft.joke.at
  set.hush(:sly)
  set.flow_to(set.shops[index].letter_spot(at).x, 2)
  set.lift_to(flood.sign_lift)
  set.hold(4)
  set.lift_letter(index, at, theft.place)

  set.tally = shopping_list(wanted, set.letters)
  set.caption = theft_caption(theft.joke)
  set.water.eyes = :glad
  set.lift_to(flood.sign_lift - 3)
  set.hold_panel(10)
  set.settle()
  set.steer(theft.place, :tossed)
  set.hold(5)
  set.steer(theft.place, :afloat)
  set.hold(3)
}

// A pinch with no pauses. Its caption starts early, to be up for half a second.
fn grab(edit set: Stage, index: Int, theft: Theft, wanted: Phrase) {
  proved require 0 <= index < set.shops.size and not set.shops[index].pose.is_looking
  proved require not set.haul.has(theft.place) and theft.joke.at < set.shops[index].sign.size
  claim set.haul
    == (old set.haul).with_entry(theft.place, (old set.shops)[index].sign[theft.joke.at])
  claim set.has_signs_of(old set.shops, index + 1)

  set.hush(:sly)
  set.pounce_at(set.shops[index].letter_spot(theft.joke.at).x)
  set.hold_on_sign(index, 10)
  set.caption = theft_caption(theft.joke)
  set.lift_letter(index, theft.joke.at, theft.place)

  set.tally = shopping_list(wanted, set.letters)
  set.water.eyes = :glad
  set.lift_to(flood.sign_lift - 4)
  set.hold_panel(0)
  set.lift_to(flood.sign_lift - 8)
}

fn theft_caption(joke: Joke) -> Text { "It takes the {name(joke.letter())}, and nothing else." }

table name(glyph: u8) -> Text {
  '.'  => "period"
  ','  => "comma"
  '!'  => "exclamation point"
  '?'  => "question mark"
  '\'' => "apostrophe"
  '-'  => "hyphen"
  '&'  => "ampersand"
  else => "{Char(glyph)}"
}

// It's at its deepest by the last shop, but it never rises more than a row for one letter. Returns
// whether it rose.
fn rise(edit water: flood.Flood, taken: Int, letter_count: Int) -> Bool {
  if water.depth >= 1 + ((flood.max_depth - 1) * taken).ceil_div(letter_count) { return false }

  water.depth += 1
  water.sound = "glug"
  true
}

fn swell(edit set: Stage, letter_count: Int) {
  if rise(edit set.water, set.letters.size, letter_count) {
    set.settle()
    set.hold(6)
  }

  set.hush(:shut)
}

table pose_for(mood: Mood) -> Pose {
  :proud => :proud
  :shrug => :shrug
  :cheer => :cheer
  :glare => :glare
  :faint => :faint
}

fn close_gap(edit set: Stage, index: Int, joke: Joke) {
  set.shops[index].sign = joke.robbed()
  set.shops[index].speech = ""
  set.caption = "{joke.sign} is left saying {joke.robbed()}."
}

// With no reaction to wait for, the joke is read on the move. The sign stays in view for nine
// frames after the flood sets off, and the caption stays until the next theft.
fn run_off(edit set: Stage, index: Int, theft: Theft, letter_count: Int) {
  claim set.has_signs_of(old set.shops, index + 1)

  close_gap(edit set, index, theft.joke)
  _ = rise(edit set.water, set.letters.size, letter_count)
  set.steer(theft.place, :tossed)
  set.hold(5)
  set.steer(theft.place, :afloat)
  set.hold_panel(7)
  set.hush(:glad)

  // After the last theft, the next caption comes sooner.
  if set.letters.size == letter_count { set.hold(6) }
}

fn react(edit set: Stage, index: Int, joke: Joke) {
  claim set.has_signs_of(old set.shops, index + 1)

  close_gap(edit set, index, joke)
  set.shops[index].pose = :reading
  set.hold(24)

  set.shops[index].pose = :watching
  set.shops[index].prop = joke.prop
  if joke.prop is not none {
    for rows in 0..=shop.prop_height {
      set.shops[index].prop_rows = rows
      set.hold(3)
    }
  }

  set.shops[index].pose = pose_for(joke.mood)
  set.shops[index].speech = joke.quip
  set.hush(:glad)
  set.hold_panel(16 + joke.quip.size / 2)
}
