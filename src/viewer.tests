// Helpers for the tests that watch a film: what a viewer might ask for, and what they then see.
import ./canvas { Canvas, Cell, Spot }
import ./canyon
import ./cuts { Bit }
import ./jokes { Joke }
import ./phrase { Phrase }
import ./scene { Film }

pub const samples: List<Text> = [
  "I",
  "COLD PLANTS",
  "IT'S 9, JO!",
  "ZZZZZ",
  "QUICK, FIX A WEB & MUG?",
]

pub type StockIndex = Int where 0 <= it < jokes.stock.size

pub fn phrase_of(first: StockIndex, others: [StockIndex?]) -> Phrase {
  typed = [jokes.stock[first].letter()] + others.first_items(phrase.max_size - 1).map(slot => {
    if slot is some(index) { jokes.stock[index].letter() } else { ' ' }
  })

  phrase.parse(typed) else panic("it isn't blank")
}

// Every bit that a show of this phrase could have.
pub fn everything(wanted: Phrase) -> List<Bit> {
  var bits: List<Bit> = [:opening]
  for turn in 0..wanted.size { bits += [:feint(turn), :decoy(turn), :reaction(turn)] }
  bits
}

pub fn last_picture(film: Film) -> Canvas { film.scenes[film.scenes.size - 1].draw(film.land) }

// Reads the painted letters in the picture, from the top left.
pub fn painted_letters(picture: Canvas) -> List<(Spot, Cell)> {
  var found = List<(Spot, Cell)>()
  for y in 0..=canyon.last_row {
    for x in picture.left..picture.right() {
      if picture.get(x, y) is some(cell) and cell.paint.is_bold and cell.glyph is '!'..='Z' {
        found.push((Spot { x, y }, cell))
      }
    }
  }

  found
}

pub fn captions_of(film: Film) -> List<Text> {
  var captions = film.scenes.map(scene => scene.caption)
  captions.dedup()
  captions
}

// The jokes whose punch lines the captions give, in the order that they're given.
pub fn jokes_told(film: Film) -> List<Joke> {
  captions_of(film).filter_map(caption => {
    jokes.stock.first_where(joke => caption.starts_with("{joke.sign} is left saying "))
  })
}
