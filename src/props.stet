// The things that shopkeepers hang out to suit their new signs.
import ./canvas { Color }

pub const width = 9

pub table Prop | ink: Color | top: Str    | middle: Str | bottom: Str {
  ant          | 209        | ` \ /     ` | ` (:)o(_) ` | `  /|\ \  `
  axe          | 252        | `  (==|>  ` | `  (/ |   ` | `     |   `
  balloon      | 203        | `   .-.   ` | `  (   )  ` | `   '-(   `
  bat          | 141        | `/\ ^ ^ /\` | `\/(o.o)\/` | `   v v   `
  bear         | 179        | ` ()___() ` | ` ( o o ) ` | `  ( v )  `
  bed          | 117        | `|        ` | `|()~~~~| ` | `|------| `
  bird         | 250        | `   (o>   ` | ` \\_//)  ` | `   _|_   `
  boat         | 223        | `   |\    ` | `___|_\__ ` | `\______/ `
  bomb         | 203        | `    ,-*  ` | `  .-'.   ` | ` (____)  `
  book         | 229        | ` ___ ___ ` | `|===|===|` | `|===|===|`
  cactus       | 77         | ` (| |    ` | `  '-|-|) ` | `   _|_   `
  cake         | 218        | `  i i i  ` | ` |~~~~~| ` | `_|_____|_`
  car          | 220        | `  ____   ` | `_/_|__\__` | `'(o)-(o)'`
  cat          | 215        | `  /\_/\  ` | ` ( o.o ) ` | `  > ^ <  `
  chair        | 180        | `  |      ` | `  |^^^^  ` | `  |   |  `
  cloud        | 153        | ` .-(  ). ` | `(_______)` | ` ' ' ' ' `
  cow          | 231        | `^__^     ` | `(oo)\___ ` | `(__)|--| `
  duck         | 226        | `   _     ` | ` <(o)___ ` | `  (____/ `
  egg          | 230        | `   .-.   ` | `  /   \  ` | `  \___/  `
  elf          | 83         | `   /\*   ` | ` <(oo)>  ` | `  _/\_   `
  fish         | 81         | `   /|  o ` | `><(((o>  ` | `   \|    `
  ghost        | 231        | `  .---.  ` | ` ( o o ) ` | ` |/\/\/| `
  hand         | 223        | `  ||||   ` | `  |  |/  ` | `  \__/   `
  hat          | 177        | `  .---.  ` | `  |===|  ` | `__|___|__`
  heart        | 205        | `  /\_/\  ` | `  \   /  ` | `   '.'   `
  hose         | 77         | ` .-. .=: ` | `( . ) )  ` | ` '-'-'   `
  key          | 220        | ` .-.     ` | `( o )====` | ` '-'  '''`
  lady         | 219        | `   @@@   ` | `  (o-o)  ` | `  /_:_\  `
  money        | 114        | `  \~~/   ` | `  /$$\   ` | ` ($$$$)  `
  moon         | 229        | `  .-.  * ` | ` ( (     ` | `  '-' *  `
  mug          | 221        | ` (~~~~)  ` | ` |    |) ` | ` |____|  `
  music        | 213        | `  |\  |\ ` | `  |  o|  ` | ` o|      `
  owl          | 180        | `  {o,o}  ` | `  |)__)  ` | `  -"-"-  `
  picture      | 220        | `.------. ` | `|/\/\ o| ` | `'------' `
  pie          | 215        | `  ) ) )  ` | ` .-----. ` | ` \_____/ `
  pig          | 218        | ` ^..^__@ ` | `( oo)  ) ` | `  || ||  `
  rat          | 250        | ` ()()    ` | `<:.  )__/` | `  ' '    `
  robot        | 123        | `   _|_   ` | `  [o_o]  ` | ` /[___]\ `
  rock         | 248        | `   __    ` | ` _/ .\_  ` | `/__.___\ `
  scissors     | 252        | `  o   /  ` | `   >=<   ` | `  o   \  `
  sock         | 203        | `   |==|  ` | `  _|  |  ` | ` (____)  `
  star         | 226        | ` __/\__  ` | ` \    /  ` | ` /.''.\  `
  table        | 180        | `________ ` | ` ||  ||  ` | ` ||  ||  `
  teapot       | 117        | `   _o_   ` | `\_(   )o ` | `  (___)  `
  tree         | 41         | `   /\    ` | `  //\\   ` | ` //||\\  `
  trophy       | 220        | ` (|~~~|) ` | `   \ /   ` | `   _|_   `
  trousers     | 33         | ` |==o==| ` | ` |  _  | ` | ` |_| |_| `
}

test "every prop fills its place on the line" {
  prop = each(Prop.all)
  expect each(prop.top, prop.middle, prop.bottom).char_count() == width
}
