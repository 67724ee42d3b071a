// How a keeper takes it, once the sign says something new.
import ./jokes { Joke, Mood }
import ./shop { Pose }
import ./stage { Stage }

pub fn react(edit set: Stage, index: Int, joke: Joke) {
  claim set.has_signs_of(old set.shops, index + 1)

  set.shops[index].pose = :reading
  set.hold(24)

  set.shops[index].pose = :watching
  set.shops[index].prop = joke.prop
  if joke.prop is not none {
    for rows in 0..=shop.prop_height {
      set.shops[index].prop_rows = rows
      set.hold(3)
    }
  }

  set.shops[index].pose = pose_for(joke.mood)
  set.shops[index].speech = joke.quip
  set.hush(:glad)
  set.hold_panel(16 + joke.quip.size / 2)
}

table pose_for(mood: Mood) -> Pose {
  :proud => :proud
  :shrug => :shrug
  :cheer => :cheer
  :glare => :glare
  :faint => :faint
}
