// Shops that the flood looks over and leaves alone.
import random
import ./canvas { Color, Paint }
import ./flood { Eyes }
import ./stage { Stage }

pub table Decoy | sign: Str          | board: Color | pitch: Str                       | eyes: Eyes | sound: Str | caption: Str {
  sponges       | "SPONGES"          | 228          | "They're VERY absorbent."        | :wide      | "eep"      | "It holds its breath, and tiptoes by."
  mops          | "MOPS AND BUCKETS" | 159          | "Did somebody spill something?"  | :wide      | "gulp"     | "It remembers that it's needed elsewhere."
  dams          | "DAM BUILDERS"     | 194          | "Hold still. I'll measure you."  | :wide      | "nope"     | "It doesn't care for the tone of this place."
  free          | "FREE LETTERS"     | 219          | "Go on. Take one. Please."       | :sly       | "hmph"     | "It's a thief, and it has its pride."
  umbrellas     | "UMBRELLAS"        | 153          | "Eleven years. Not one sale."    | :shut      | "sigh"     | "It hasn't the heart."
  bottles       | "BOTTLED WATER"    | 195          | "Ever thought of settling down?" | :shut      | "sob"      | "It has family in there. It can't look."
}

// No robbed shop uses this ink, so a decoy can't be mistaken for a letter's home.
pub fn Decoy.paint(self) -> Paint { Paint { ink: 53, ground: @board, is_bold: true } }

// The thefts that have a decoy before them. They're evenly spaced, and never first.
pub fn slots(theft_count: Size) -> List<Int> {
  count = min((theft_count + 4) / 6, Decoy.all.size)
  List.filled_by(count, index => (index + 1) * theft_count / (count + 1))
}

// Returns the decoy, if any, that comes before each theft.
pub fn scatter(theft_count: Size, edit rng: random.Rng) -> List<Decoy?> {
  open = slots(theft_count)
  var dealt = List<Decoy?>.filled(theft_count, none)
  for index, decoy in rng.sample(Decoy.all, open.size) { dealt[open[index]] = decoy }
  dealt
}

pub fn Decoy.pass_by(self, edit set: Stage, index: Int) {
  claim set.has_signs_of(old set.shops, 0)

  set.arrive(index)
  set.caption = "Anything here?"
  set.lift_to(6)
  set.sniff(2)
  set.hush(:open)
  set.shops[index].pose = :cheer
  set.shops[index].speech = @pitch
  set.hold(20)

  set.caption = @caption
  set.hush(@eyes)
  set.water.sound = @sound
  set.hold_panel(14)
  set.settle()
  set.shops[index].pose = :watching
  set.sidle_to(set.shops[index].left + 10)
}

test "a phrase of two letters or more passes a decoy, and none is met twice" {
  var rng = random.new(1)
  count = each(1..=60)
  dealt = scatter(count, edit rng)
  met = dealt.filter_map(slot => slot)
  expect dealt.size == count and dealt[0] is none
  expect met.is_empty() == (count == 1)
  expect Set.of(met).size == met.size
}
