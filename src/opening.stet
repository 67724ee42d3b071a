// The start of the show, in which a trickle pokes its nose into the canyon.
import ./stage { Stage }

pub fn poke_nose_in(edit set: Stage) {
  start = set.water.nose
  set.caption = "Dry Gulch. It hasn't rained here in eleven years."
  set.hold(36)
  set.flow_to(start + 9, 1)
  set.sniff(2)
  set.hush(:open)
  set.sidle_to(start + 2)
  set.hold(10)
  set.caption = "But it has rained somewhere, and the rain has a shopping list."
  set.sidle_to(start + 16)
  set.sniff(2)
  set.hold_panel(8)
  set.hush(:sly)
  set.hold(12)
}
