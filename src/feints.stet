// How the flood gets from a shop's doorstep to the moment when nobody is looking.
import random
import ./canyon { shop_width }
import ./flood
import ./shop { Pose }
import ./stage { Stage }

pub type Feint = whole_routine | post | double_back | fountain | puddle | browse | snatch

// The first shop gets the whole routine. After that, every feint is used before any comes again.
pub fn deal(count: Int, edit rng: random.Rng) -> List<Feint> {
  var dealt: List<Feint> = [:whole_routine]
  while dealt.size < count {
    var deck: List<Feint> = [:post, :double_back, :fountain, :puddle, :browse, :snatch, :snatch]
    rng.shuffle(edit deck)
    dealt.append(deck)
  }

  dealt.truncate(count)
  dealt
}

// When a shop's feint is cut, its keeper is caught off guard.
pub type Approach = feint(Feint, Distraction) | off_guard(is_after_decoy: Bool)

// Each approach leaves the keeper looking away, with `sign[at]` there for the taking.
pub fn Approach.play(self, edit set: Stage, index: Int, at: Int) {
  match self {
    :feint(feint, distraction) => feint.play(edit set, index, at, distraction)
    :off_guard(is_after_decoy) => catch_off_guard(edit set, index, is_after_decoy)
  }
}

fn Feint.play(self, edit set: Stage, index: Int, at: Int, distraction: Distraction) {
  claim 0 <= index < set.shops.size and not set.shops[index].pose.is_looking
  claim set.has_signs_of(old set.shops, 0)

  if self is :double_back | :snatch { set.shops[index].pose = :asleep }
  if self is :browse { set.shops[index].pose = :hidden }
  set.arrive(index)

  match self {
    :whole_routine => {
      sniff_post(edit set)
      double_back(edit set, index)
    }
    :post => sniff_post(edit set)
    :double_back => double_back(edit set, index)
    :fountain => pose_as_fountain(edit set, index, at)
    :puddle => pose_as_puddle(edit set, index)
    :browse => browse(edit set, index, at)
    :snatch => {
      set.caption = "This one is almost too easy."
      set.hush(:sly)
      set.hold_panel(14)
    }
  }

  if set.shops[index].pose.is_looking { distract(edit set, index, distraction) }
}

// With no time for a feint, the keeper looks away as the flood sets off for the shop.
fn catch_off_guard(edit set: Stage, index: Int, is_after_decoy: Bool) {
  claim 0 <= index < set.shops.size and not set.shops[index].pose.is_looking
  claim set.has_signs_of(old set.shops, 0)

  set.shops[index].pose = [Pose.asleep, :hidden, :turned][index % 3]
  set.arrive(index)

  // A passed shop's caption would contradict this theft, and no feint's is coming to replace it. A
  // robbed shop's stays, since its joke needs the time.
  if is_after_decoy { set.caption = "" }
}

fn sniff_post(edit set: Stage) {
  set.caption = "It sniffs at a post. Fresh paint, somewhere up there."
  set.lift_to(6)
  set.sniff(3)
  set.hold_panel(4)
  set.hush(:wide)
  set.hold(6)
  set.settle()
}

fn double_back(edit set: Stage, index: Int) {
  left = set.shops[index].left
  set.caption = "It strolls right past..."
  set.hush(:glad)
  set.flow_to(left + shop_width - 3, 1)
  set.hush(:wide)
  set.water.sound = "!"
  set.hold(12)

  set.caption = "It strolls right past... and doubles back."
  set.hush(:sly)
  set.flow_to(left + 12, 1)
  set.hold_panel(1)
  set.flow_to(left + 3, 1)
  set.water.is_facing_back = false
  set.settle()
}

fn pose_as_fountain(edit set: Stage, index: Int, at: Int) {
  set.caption = "It rears up too soon..."
  set.shops[index].pose = :turned
  set.hush(:sly)
  set.flow_to(set.shops[index].letter_spot(at).x, 2)
  set.lift_to(7)
  set.shops[index].pose = :startled
  set.hush(:wide)
  set.hold(14)

  set.caption = "It rears up too soon... and pretends to be a fountain."
  set.hush(:shut)
  set.water.is_spouting = true
  set.water.sound = "tinkle"
  set.hold(12)
  set.shops[index].pose = :proud
  set.shops[index].speech = "Oh, they've put in a fountain."
  set.hold_panel(30)
  set.water.is_spouting = false
}

fn pose_as_puddle(edit set: Stage, index: Int) {
  set.caption = "Spotted! It lies low, and tries to look like weather."
  set.flow_to(set.shops[index].left + 8, 1)
  set.shops[index].pose = :squinting
  set.shops[index].speech = "Has that puddle got eyes?"
  set.hush(:wide)
  set.hold(18)
  set.lift_to(0)
  set.hush(:shut)
  set.water.sound = "drip"
  set.hold(14)
  set.shops[index].speech = "No. Silly of me."
  set.hold_panel(18)
}

fn browse(edit set: Stage, index: Int, at: Int) {
  set.caption = "It browses. Not that one. No, not that one either."
  wanted = set.shops[index].letter_spot(at).x
  step = if 2 * at < set.shops[index].sign.size { 2 } else { -2 }
  set.flow_to(wanted + 2 * step, 2)
  set.lift_to(flood.sign_lift)
  set.sniff(2)
  set.hold_panel(2)
  set.hush(:sly)
  set.sidle_to(wanted + step)
  set.sniff(2)
  set.hush(:wide)
  set.sidle_to(wanted)
}

pub table Distraction | pose: Pose | speech: Str               | caption: Str {
  stockroom           | :turned    | "Did someone ring?"       | "It waits... and the shopkeeper turns around."
  nap                 | :asleep    | ""                        | "It waits... and the shopkeeper nods off."
  news                | :hidden    | "Still no rain, it says." | "It waits... and up goes the newspaper."
  sneeze              | :sneezing  | "Ah... ahh... AHHH..."    | "It waits... and nobody can sneeze with their eyes open."
  counting            | :turned    | "Forty-one, forty-two..." | "It waits... and the shopkeeper starts counting the stock."
}

fn distract(edit set: Stage, index: Int, distraction: Distraction) {
  set.hush(:shut)
  set.shops[index].pose = :squinting
  set.shops[index].speech = ""
  set.caption = "It waits..."
  set.hold(14)
  set.shops[index].pose = distraction.pose
  set.shops[index].speech = distraction.speech
  set.caption = distraction.caption
  set.hold(10)
  set.hush(:wink)
  set.hold_panel(10)
}
