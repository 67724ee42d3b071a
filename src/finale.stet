// The end of the show, in which the flood runs out onto the flats and leaves the note.
import ./flats
import ./loot { Letter }
import ./phrase { Phrase }
import ./stage { Stage }

pub spec fn lie_in_note(letters: [Letter], wanted: Phrase, left: Int) -> Bool {
  every letter in letters {
    flats.lay_out(wanted, left).get(letter.place) == letter.spot
      and loot.is_in_view(letter.spot, left)
  }
}

pub fn spread_and_sink(edit set: Stage, wanted: Phrase) {
  proved require every place: Size {
    if set.haul.has(place) { place < wanted.size }
  }

  claim lie_in_note(set.letters, wanted, set.left) and set.has_filmed()

  set.frame_flats()
  set.flow_to(set.land.flats() - 12, 2)
  set.caption = "That's everything on the list. It makes a run for the flats."
  set.tally = ""
  set.flow_to(set.land.flats() + 48, 2)
  set.hold_panel(10)

  set.caption = "It spreads out..."
  set.water.sound = "ahhh"
  for percent in 0..=100 by 4 {
    invariant set.is_bound_for_flats()

    set.pool.percent = percent
    set.hold(1)
  }

  // The letters set off one at a time, so that the eye can follow each to its place.
  set.hush(:shut)
  set.lift_to(0)
  spots = flats.lay_out(wanted, set.land.flats())
  for place, spot in spots {
    invariant set.is_bound_for_flats()
    invariant every letter in set.letters {
      if letter.place < place { letter.course == :bound_for(spots[letter.place]) }
    }

    set.steer(place, :bound_for(spot))
    set.hold(5)
    if place == wanted.size / 2 { set.hold_panel(1) }
  }

  prove every letter in set.letters { letter.course == :bound_for(spots[letter.place]) }
  prove loot.have_roomy_homes(set.letters)
  set.wait_for_stragglers()
  set.hold(10)
  sink(edit set)
}

fn sink(edit set: Stage) {
  proved require set.is_at_rest()
  claim set.is_at_rest() and loot.have_same_courses(set.letters, old set.letters)
  claim set.has_filmed()

  set.caption = "It spreads out... and sinks away."
  set.pool.is_sinking = true
  set.water.depth = 0
  for percent in reverse 5..=50 {
    set.pool.percent = 2 * percent
    set.hold(1)
  }

  set.hush(:wink)
  set.hold(14)
  set.water.sound = "blub"
  set.hold(8)
  set.pool.percent = 0
  set.caption = "It left a note."
  set.tally = "{set.letters.size.with_noun("sign", "signs")} robbed. Nothing left over."

  // Another show may follow at once, so the film itself has to leave time to read the note.
  set.hold_panel(40 + set.letters.size)
}
