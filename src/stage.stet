// The moves that a story is made of. Each changes the world a little at a time, and films it.
// Times are in frames, of which there are twenty a second at the usual speed.
import ./canyon { Canyon, shop_width }
import ./flats { Pool }
import ./flood { Flood }
import ./loot { Course, Current, Letter }
import ./scene { Film, Scene }
import ./shop { Shop }
import ./canvas

// This puts a shop in the middle of the picture.
const least_margin = (canvas.width - shop_width) / 2

type Margin = Int where least_margin <= it <= loot.longest_trail

pub type Stage {
  pub readonly land: Canyon,
  pub shops: List<Shop>,
  pub water: Flood,
  pub pool: Pool = Pool {},
  pub readonly letters: List<Letter> = [],  // the newest first
  pub caption: Text = "",
  pub tally: Text = "",
  focus: Int,                     // The camera follows the nose as far as this column.
  margin: Margin = least_margin,  // how many columns it keeps in view behind the nose
  pub readonly left: Int,
  reel: Film,

  // The letter that has been stolen for each place in the phrase. Only a theft touches this, so no
  // other move needs a claim to say that it leaves the loot alone.
  pub readonly haul: ProofOnly<SpecMap<Size, u8>> = proof_only(SpecMap<Size, u8>()),
}
  claim is_one_for_each(@letters, @haul)

  // The letters and the camera only move while they're being filmed.
  claim match @reel.scenes.last() {
    some(last) => last.left == @left and are_as_filmed(@letters, last.letters)
    none => @letters.is_empty()
  }

// A letter's course doesn't show, so that's free to change between frames.
spec fn are_as_filmed(letters: [Letter], filmed: [Letter]) -> Bool {
  letters.size == filmed.size and every i in 0..letters.size {
    loot.is_same_letter(letters[i], filmed[i]) and letters[i].spot == filmed[i].spot
  }
}

pub spec fn is_one_for_each(letters: [Letter], haul: SpecMap<Size, u8>) -> Bool {
  loot.have_own_places(letters)
    and every letter in letters { haul.get(letter.place) == letter.glyph }
    and every place: Size {
      not haul.has(place) or any letter in letters { letter.place == place }
    }
}

proof fn one_more_for_each(new: Letter, now: [Letter], was: [Letter], haul: SpecMap<Size, u8>) {
  require is_one_for_each(was, haul) and loot.have_stepped(now, was, 0) and not haul.has(new.place)
  claim is_one_for_each([new] + now, haul.with_entry(new.place, new.glyph))
}

// From the shop at `first` on, the signs say what these shops' do.
pub spec fn Stage.has_signs_of(self, shops: [Shop], first: Int) -> Bool {
  @shops.size == shops.size
    and every i in 0..shops.size { i < first or @shops[i].sign == shops[i].sign }
}

// The flood starts just out of sight.
pub fn Stage.new(take land: Canyon, take shops: List<Shop>) -> Stage {
  focus = canyon.shop_left(0)
  left = focus - least_margin
  Stage { land, shops, water: Flood { nose: left - 6 }, focus, left, reel: Film.new(land) }
}

pub spec fn Stage.has_filmed(self) -> Bool { not @reel.scenes.is_empty() }

pub fn Stage.film(take self) -> Film {
  claim match result.scenes.last() {
    some(last) => last.left == @left and are_as_filmed(@letters, last.letters)
    none => @letters.is_empty()
  }

  take @reel
}

pub fn Stage.frame_flats(edit self) { @focus = @land.flats() + @margin }

// The camera has arrived at the flats and the letters are home, so waiting moves none of them.
pub spec fn Stage.is_at_rest(self) -> Bool {
  @left == @land.flats() and @is_bound_for_flats() and every letter in @letters { letter.is_home() }
}

pub spec fn Stage.is_bound_for_flats(self) -> Bool {
  @focus == @land.flats() + @margin and canyon.shop_left(0) <= @focus <= @water.nose
}

// Films one frame, in which the nose moves this many columns.
fn Stage.shoot(edit self, current: Current) {
  claim @water == Flood { ..old @water, nose: old @water.nose + current }
  claim loot.have_same_courses(@letters, old @letters)
  claim if current == 0 {
    @left == old @left + (@camera_goal() - old @left).clamp(-2, 1)
  }

  claim if current == 0 and (old self).is_at_rest() { @is_at_rest() }

  @water.nose += current
  @record(@tumbled(current), current)
}

fn Stage.tumbled(self, current: Current) -> List<Letter> {
  var letters = @letters
  loot.tumble(edit letters, @water, current, @land, @reel.scenes.size)
  letters
}

// Films the letters in the places that they've stepped to.
fn Stage.record(edit self, take letters: List<Letter>, current: Current) {
  proved require loot.are_apart(letters) and loot.have_stepped(letters, @letters, current)
  claim @letters == letters

  // In still water, the camera only moves toward its goal.
  claim if current == 0 {
    @left == old @left + (@camera_goal() - old @left).clamp(-2, 1)
  }

  frame = @next_frame(letters, current)
  @left = frame.left
  @letters = letters
  @reel.add(frame)
}

fn Stage.camera_goal(self) -> Int { max(min(@water.nose, @focus), canyon.shop_left(0)) - @margin }

fn Stage.next_frame(self, take letters: List<Letter>, current: Current) -> Scene {
  // The camera can lag when the flood goes forward. It keeps within two columns of the water's
  // pace, or the letters would seem to jump.
  left = @left + min(@camera_goal() - @left, max(current, 0) + 1).clamp(current - 2, current + 2)
  Scene {
    tick: @reel.scenes.size,
    left,
    shops: @shops.filter(store => {
      store.left == @focus or left - 2 * shop_width < store.left < left + canvas.width
    }),
    water: @water,
    pool: @pool,
    letters,
    caption: @caption,
    tally: @tally,
  }
}

pub fn Stage.hold(edit self, frames: Int) {
  claim loot.have_same_courses(@letters, old @letters) and @water == old @water
  claim if (old self).is_at_rest() { @is_at_rest() }

  for _ in 0..frames { @shoot(0) }
}

// Holds a moment that the comic strip shows too.
pub fn Stage.hold_panel(edit self, frames: Int) {
  @hold(frames)
  @reel.mark_panel()
}

// Holds on a sign that's in view, until it has been there for this many frames.
pub fn Stage.hold_on_sign(edit self, index: Int, frames: Size) {
  seen = @reel.scenes.last_items(frames).count(frame => @shops[index].is_sign_in_view(frame.left))
  @hold(frames - seen)
}

// Films a last look at a shop's sign, and then `sign[at]` coming loose to be the phrase's `place`.
pub fn Stage.lift_letter(edit self, index: Int, at: Int, place: Size) {
  proved require 0 <= index < @shops.size and not @shops[index].pose.is_looking
  proved require not @haul.has(place) and 0 <= at < @shops[index].sign.size
  claim @haul == (old @haul).with_entry(place, (old @shops)[index].sign[at])
  claim @has_signs_of(old @shops, index + 1)

  @focus = @shops[index].left
  @shoot(0)
  spot = @shops[index].letter_spot(at)
  var letters = @tumbled(0)

  // If another letter is in the way, the water draws them all back until it isn't.
  while letters.any(other => other.spot == spot) {
    invariant loot.are_apart(letters) and loot.have_stepped(letters, @letters, 0)
    decreases letters.count(other => other.spot.x >= spot.x)

    @record(letters, 0)
    loot.drift(edit letters, -1)
  }

  // The letter is lifted from the sign itself, so it can only have that sign's shape and paint.
  edit store = @shops[index]
  letter = Letter.new(store.sign[at], store.paint, place, spot)
  store.sign = "{store.sign[..at]} {store.sign[at + 1..]}"
  proof one_more_for_each(letter, letters, @letters, @haul)
  letters.insert(0, letter)

  // This can't call `record`, which only films letters that were already loose. The stage's claim
  // needs a new letter and its entry in the haul to arrive together, with no call in between.
  frame = @next_frame(letters, 0)
  @left = frame.left
  @letters = letters
  @haul = proof_only(@haul.with_entry(place, letter.glyph))
  @reel.add(frame)
}

// Waits until every letter is in its place in the note, and the camera is on it.
pub fn Stage.wait_for_stragglers(edit self) {
  proved require loot.have_roomy_homes(@letters) and @is_bound_for_flats()
  claim terminates
  claim loot.have_same_courses(@letters, old @letters)
  claim @is_at_rest()

  @wait_for_camera()
  for rank in 0..@letters.size {
    while not @letters[rank].is_home() {
      invariant loot.have_same_courses(@letters, old @letters) and @left == @land.flats()
      invariant every i in 0..rank { @letters[i].is_home() }
      decreases loot.way_to_go(@letters[rank])

      var letters = @letters
      loot.bring_in(edit letters, rank, @water, @land, @reel.scenes.size)
      @record(letters, 0)
    }
  }
}

fn Stage.wait_for_camera(edit self) {
  proved require @is_bound_for_flats()
  claim terminates
  claim @left == @land.flats() and @water == old @water
  claim loot.have_same_courses(@letters, old @letters)

  while @left != @camera_goal() {
    invariant loot.have_same_courses(@letters, old @letters) and @water == old @water
    decreases max(@land.flats() - @left, @left - @land.flats())

    @shoot(0)
  }
}

// Sets a course for the letter that's to be the phrase's `place`.
pub fn Stage.steer(edit self, place: Size, course: Course) {
  claim @letters.size == old @letters.size and every i in 0..@letters.size {
    was = (old @letters)[i]
    @letters[i].place == was.place
      and @letters[i].course == if was.place == place { course } else { was.course }
  }

  for edit letter in @letters {
    if letter.place == place { letter.course = course }
  }
}

// The most columns that the flood covers in a frame.
pub type Stride = Int where 1 <= it <= 2

// Flows along the bed to a column, facing the way that it goes.
pub fn Stage.flow_to(edit self, column: Int, stride: Stride) {
  claim @water.nose == column

  @water.is_facing_back = column < @water.nose
  while @water.nose != column {
    decreases max(column - @water.nose, @water.nose - column)

    @water.lift += (@water.resting_lift() - @water.lift).sign()
    @shoot((column - @water.nose).clamp(-stride, stride))
  }
}

// Runs to a column and rears up to the signs, in one move. It stays low for as long as it can.
pub fn Stage.pounce_at(edit self, column: Int) {
  while @water.nose != column {
    decreases max(column - @water.nose, @water.nose - column)

    rows_to_go = flood.sign_lift - @water.lift
    if (column - @water.nose).abs() <= 2 * rows_to_go { @water.lift += 1 }
    @shoot((column - @water.nose).clamp(-2, 2))
  }

  @lift_to(flood.sign_lift)
}

// Flows on to a shop's first post. By then, the shop before has finished talking.
pub fn Stage.arrive(edit self, index: Int) {
  @hush(:open)
  @focus = @shops[index].left
  @margin = max(least_margin, loot.trail(@letters.size + 1))  // It may take one more here.

  // A trickle creeps, and a flood runs.
  @flow_to(@focus - 5, if @water.depth == 1 { 1 } else { 2 })
  if index > 0 { @shops[index - 1].speech = "" }
}

// Moves to a column without lowering its head or turning it.
pub fn Stage.sidle_to(edit self, column: Int) {
  while @water.nose != column {
    decreases max(column - @water.nose, @water.nose - column)

    @shoot((column - @water.nose).sign())
    @hold(1)
  }
}

pub fn Stage.lift_to(edit self, lift: Int) {
  claim @water.nose == old @water.nose

  while @water.lift != lift {
    decreases max(lift - @water.lift, @water.lift - lift)

    @water.lift += (lift - @water.lift).sign()
    @hold(1)
  }
}

pub fn Stage.settle(edit self) { @lift_to(@water.resting_lift()) }

// The last sniff is left in the air, so that a panel can show it.
pub fn Stage.sniff(edit self, times: Int) {
  for _ in 0..times {
    @water.sound = ""
    @water.eyes = :open
    @hold(3)
    @water.sound = "sniff"
    @water.eyes = :shut
    @hold(5)
  }
}

pub fn Stage.hush(edit self, eyes: flood.Eyes) {
  @water.sound = ""
  @water.eyes = eyes
}
