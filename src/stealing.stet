// How the flood takes one letter, from rearing up at the sign to tossing the letter into the water.
import ./flood
import ./heist { Theft }
import ./jokes { Joke }
import ./loot { Letter }
import ./phrase { Phrase }
import ./reactions
import ./stage { Stage }

// A theft is hurried when its keeper's reaction has been cut, since the pauses go with that.
pub type Tempo = leisurely | hurried

pub fn steal(edit set: Stage, index: Int, theft: Theft, wanted: Phrase, tempo: Tempo) {
  proved require 0 <= index < set.shops.size and not set.shops[index].pose.is_looking
  proved require not set.haul.has(theft.place) and theft.joke.at < set.shops[index].sign.size
  claim set.haul
    == (old set.haul).with_entry(theft.place, (old set.shops)[index].sign[theft.joke.at])
  claim set.has_signs_of(old set.shops, index + 1)

  rear_up(edit set, index, theft.joke, tempo)
  set.lift_letter(index, theft.joke.at, theft.place)
  set.tally = shopping_list(wanted, set.letters)
  set.caption = theft_caption(theft.joke)
  set.water.eyes = :glad

  letter_count = phrase.letter_count(wanted)
  match tempo {
    :leisurely => stay_for_reaction(edit set, index, theft, letter_count)
    :hurried => run_off(edit set, index, theft, letter_count)
  }
}

fn rear_up(edit set: Stage, index: Int, joke: Joke, tempo: Tempo) {
  column = set.shops[index].letter_spot(joke.at).x
  set.hush(:sly)
  match tempo {
    :leisurely => {
      set.flow_to(column, 2)
      set.lift_to(flood.sign_lift)
      set.hold(4)
    }
    :hurried => {
      set.pounce_at(column)
      set.hold_on_sign(index, 10)

      // The caption starts early, to be up for half a second.
      set.caption = theft_caption(joke)
    }
  }
}

fn stay_for_reaction(edit set: Stage, index: Int, theft: Theft, letter_count: Int) {
  claim set.has_signs_of(old set.shops, index + 1)

  set.lift_to(flood.sign_lift - 3)
  set.hold_panel(10)
  set.settle()
  toss(edit set, theft.place)
  set.hold(3)

  if swell(edit set, letter_count) {
    set.settle()
    set.hold(6)
  }

  set.hush(:shut)
  close_gap(edit set, index, theft.joke)
  reactions.react(edit set, index, theft.joke)
}

// With no reaction to wait for, the joke is read on the move. The sign stays in view for nine
// frames after the flood sets off, and the caption stays until the next theft.
fn run_off(edit set: Stage, index: Int, theft: Theft, letter_count: Int) {
  claim set.has_signs_of(old set.shops, index + 1)

  set.lift_to(flood.sign_lift - 4)
  set.hold_panel(0)
  set.lift_to(flood.sign_lift - 8)

  close_gap(edit set, index, theft.joke)
  _ = swell(edit set, letter_count)
  toss(edit set, theft.place)
  set.hold_panel(7)
  set.hush(:glad)

  // After the last theft, the next caption comes sooner.
  if set.letters.size == letter_count { set.hold(6) }
}

fn toss(edit set: Stage, place: Size) {
  set.steer(place, :tossed)
  set.hold(5)
  set.steer(place, :afloat)
}

// The water is at its deepest by the last shop, but it never rises more than a row for one letter.
// Returns whether it rose.
fn swell(edit set: Stage, letter_count: Int) -> Bool {
  depth_due = 1 + ((flood.max_depth - 1) * set.letters.size).ceil_div(letter_count)
  if set.water.depth >= depth_due { return false }

  set.water.depth += 1
  set.water.sound = "glug"
  true
}

fn close_gap(edit set: Stage, index: Int, joke: Joke) {
  set.shops[index].sign = joke.robbed()
  set.shops[index].speech = ""
  set.caption = "{joke.sign} is left saying {joke.robbed()}."
}

pub fn shopping_list(wanted: Phrase, taken: [Letter]) -> Text {
  var list = "Still to get: "
  if taken.size == phrase.letter_count(wanted) { return list + "nothing" }

  for place, glyph in wanted.bytes {
    list.push_char(if taken.any(letter => letter.place == place) { '·' } else { Char(glyph) })
  }

  list
}

fn theft_caption(joke: Joke) -> Text { "It takes the {name(joke.letter())}, and nothing else." }

table name(glyph: u8) -> Text {
  '.'  => "period"
  ','  => "comma"
  '!'  => "exclamation point"
  '?'  => "question mark"
  '\'' => "apostrophe"
  '-'  => "hyphen"
  '&'  => "ampersand"
  else => "{Char(glyph)}"
}
