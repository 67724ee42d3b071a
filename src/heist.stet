// Decides which signs are robbed, in what order, and what paint each one has.
import random
import ./canvas { Color, Paint }
import ./jokes { Joke }
import ./phrase { Phrase }

// The joke's letter ends up as `phrase[place]`.
pub data Theft { place: Size, joke: Joke }

// Returns the thefts in the order that they're committed, which isn't the phrase's.
pub fn plan(wanted: Phrase, edit rng: random.Rng) -> List<Theft> {
  // Each letter of the phrase is stolen once, and nothing is stolen for a space.
  claim every place in 0..wanted.size {
    result.count(theft => theft.place == place) == if wanted[place] == ' ' { 0 } else { 1 }
  }

  // Nothing else is stolen, and each sign loses the very letter that's needed.
  claim every theft in result {
    theft.place < wanted.size and theft.joke.sign[theft.joke.at] == wanted[theft.place]
  }

  var places = List<Size>()
  for place in 0..wanted.size {
    invariant every done in 0..wanted.size {
      places.count(other => other == done)
        == if done < place and wanted[done] != ' ' { 1 } else { 0 }
    }

    if wanted[place] != ' ' { places.push(place) }
  }

  // Each joke is chosen for what has been told before it, so the order is settled first.
  rng.shuffle(edit places)
  var thefts = List<Theft>()
  for index, place in places {
    invariant every done in 0..wanted.size {
      thefts.count(theft => theft.place == done) == places[..index].count(other => other == done)
    }

    thefts.push(Theft { place, joke: freshest_joke(wanted[place], thefts, edit rng) })
  }

  thefts
}

// These are the first choice for their letters.
const classics: List<Text> = ["COLD DRINKS", "PLANTS FOR SALE"]

// No joke is told again until all of its letter's jokes have been told.
fn freshest_joke(letter: u8, earlier: [Theft], edit rng: random.Rng) -> Joke {
  claim result.sign[result.at] == letter

  var choices = jokes.with_letter(letter)
  rng.shuffle(edit choices)
  choices.min_by(joke => (times_told(joke, earlier), not classics.has(joke.sign)))
    else panic("a phrase only has letters that are in stock")
}

fn times_told(joke: Joke, thefts: [Theft]) -> Int {
  thefts.count(theft => theft.joke.sign == joke.sign)
}

// No board is brown, so that every letter stands out in the water and the mud.
const light_boards: [Color] = [226, 46, 51, 231, 218, 154, 117, 121, 183, 210]
const dark_boards: [Color] = [196, 21, 164, 16, 93, 30, 28, 18, 161, 26]
const dark_inks: [Color] = [16, 19, 88]
const light_inks: [Color] = [231, 226, 123]

// Returns a different paint for each letter of the longest phrase. Every board is used before any
// comes round again in another ink.
pub fn paints(edit rng: random.Rng) -> List<Paint> {
  var dealt = List<Paint>()
  for round in 0..dark_inks.size {
    var deck = light_boards.map(ground => Paint { ink: dark_inks[round], ground, is_bold: true })
      + dark_boards.map(ground => Paint { ink: light_inks[round], ground, is_bold: true })
    rng.shuffle(edit deck)
    dealt.append(deck)
  }

  dealt
}
