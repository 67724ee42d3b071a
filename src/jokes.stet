// The signs that can lose a letter and still say something, and how their owners take it.
import ./props { Prop }

pub type Mood = proud | shrug | cheer | glare | faint

// The letter that can be stolen is `sign[at]`. Digits and punctuation count as letters too.
pub data Joke { sign: Text, at: Size, prop: Prop?, mood: Mood, quip: Text } where at < sign.size

pub fn Joke.letter(self) -> u8 { @sign[@at] }

// What the sign says once its other letters have closed the gap.
pub fn Joke.robbed(self) -> Text { (@sign[..@at] + @sign[@at + 1..]).words().list().join(" ") }

pub fn with_letter(letter: u8) -> List<Joke> { stock.filter(joke => joke.letter() == letter) }

// Square brackets mark the letter that can be stolen.
fn entry(marked: Str, take prop: Prop?, mood: Mood, quip: Str) -> Joke {
  at = marked.find('[') else panic("every sign in the stock marks a letter")
  Joke { sign: marked.replace("[", "").replace("]", ""), at, prop, mood, quip }
}

// The commoner a letter is, the more signs it has, so that a phrase seldom repeats a joke.
pub const stock: List<Joke> = [
  entry("BO[A]T HIRE", :robot, :proud, "Beep. I mean, welcome."),
  entry("GO[A]T MILK", none, :glare, "Well? Have you?"),
  entry("FREE P[A]INT SAMPLES", :mug, :faint, "I'll be ruined by noon."),
  entry("GLASS BE[A]DS", :bed, :shrug, "Try not to toss and turn."),
  entry("WINTER CO[A]TS", :bed, :proud, "Hibernate in comfort."),
  entry("PE[A]T MOSS", :rock, :cheer, "It likes to be stroked."),
  entry("FINE CH[A]INS", none, :proud, "Why, thank you. I have three."),
  entry("CHEAP [B]ROOMS", :bed, :shrug, "It's a closet, but it's cozy."),
  entry("[B]RAIN SURGEON", :cloud, :glare, "Nurse! This cloud is leaking."),
  entry("SOUP [B]OWLS", :owl, :shrug, "Who ordered these? Who?"),
  entry("[B]READ ALL DAY", :book, :glare, "Shh. This is a library."),
  entry("[C]OLD DRINKS", :mug, :proud, "Vintage. That'll be extra."),
  entry("[C]LOCK REPAIR", :key, :shrug, "Time for a new career."),
  entry("[C]HAIR REPAIR", :scissors, :proud, "Take a seat. Oh. We had seats."),
  entry("DONKEY [C]ARTS", :picture, :proud, "From his gray period."),
  entry("[D]RAFT BEER", :boat, :cheer, "Well, that's good timing."),
  entry("BEAR[D] TRIMS", :bear, :faint, "Hold still, sir. Please."),
  entry("CAR[D] TRICKS", :car, :cheer, "Is THIS your car?"),
  entry("[D]ANGER AHEAD", none, :glare, "YOU BET THERE IS."),
  entry("[D]RINKS ON ICE", none, :shrug, "Where else would they be?"),
  entry("FIN[E] DINING", :fish, :proud, "A table for two sharks?"),
  entry("HUG[E] SALE", :heart, :cheer, "Come here, you."),
  entry("PIN[E] FURNITURE", :chair, :shrug, "Sit down very slowly."),
  entry("WIN[E] TASTING", :trophy, :cheer, "Notes of oak and victory."),
  entry("CAP[E]S FOR HEROES", :hat, :shrug, "Capes were a hazard anyway."),
  entry("LOW RAT[E]S", :rat, :proud, "They can't go any lower."),
  entry("SUGAR CUB[E]S", :bear, :shrug, "Sweet, but they do bite."),
  entry("HOME MAD[E] PIES", :pie, :glare, "They're absolutely livid."),
  entry("FIR[E] STATION", :tree, :cheer, "Sound the alarm! It's a tree!"),
  entry("[F]LYING LESSONS", none, :proud, "It has always said that."),
  entry("[F]ARM SUPPLIES", :hand, :proud, "Need a hand?"),
  entry("[F]AIR PRICES", :balloon, :proud, "The first breath is free."),
  entry("PARTY [F]ROCKS", :rock, :cheer, "This one's a real dancer."),
  entry("[G]LOVE REPAIR", :heart, :proud, "Show me where it's broken."),
  entry("[G]OLD PROSPECTOR", none, :glare, "I'm thirty-four!"),
  entry("[G]RAIN STORE", :cloud, :proud, "Fresh in this morning."),
  entry("[G]RAVE DIGGER", :music, :cheer, "I do dig a rave."),
  entry("[H]AIR CUTS", :scissors, :shrug, "A little off the breeze?"),
  entry("[H]EEL REPAIR", :fish, :proud, "Where does it wriggle?"),
  entry("C[H]AT ROOM", :cat, :shrug, "It was always her room."),
  entry("PORK C[H]OPS", :pig, :glare, "You have the right to oink."),
  entry("T[H]REE FOR A DOLLAR", :tree, :shrug, "You carry it."),
  entry("WA[I]TER WANTED", none, :glare, "NOT THIS MUCH."),
  entry("LIVE BA[I]T", :bat, :proud, "His name is Gerald."),
  entry("FACE PA[I]NTS", :trousers, :shrug, "It's a look."),
  entry("MA[I]D SERVICE", none, :glare, "WHAT DO YOU WANT?"),
  entry("RARE CO[I]NS", :money, :proud, "Care to buy a bridge?"),
  entry("NO[I]SE CONTROL", none, :glare, "Then stop that sniffing!"),
  entry("[J]AUNTS BY MULE", :lady, :proud, "Delivered by teatime."),
  entry("[J]OWL LIFTS", :owl, :cheer, "Going up. Who's next?"),
  entry("[J]AIL HOUSE", none, :faint, "I do feel a bit peaky."),
  entry("MON[K]EY RESCUE", :money, :proud, "Your wallet is safe with me."),
  entry("[K]NIGHT SCHOOL", :moon, :shrug, "Come back after dark."),
  entry("USED BOO[K]S", :ghost, :proud, "Only one previous haunting."),
  entry("S[K]IN CARE", none, :proud, "Confess, then moisturize."),
  entry("P[L]ANTS FOR SALE", :trousers, :shrug, "...What size are you?"),
  entry("[L]AWFUL ADVICE", none, :proud, "Open a shop in a riverbed."),
  entry("FRESH B[L]OOMS", :bomb, :faint, "Do not sniff the merchandise."),
  entry("F[L]OOD INSURANCE", :pie, :cheer, "Phew. Just in time."),
  entry("P[L]AY HERE", :money, :cheer, "Oh, that's much better."),
  entry("WAR[M] SOCKS", :sock, :proud, "For the foot soldiers."),
  entry("FAR[M] EGGS", :egg, :shrug, "They're about nine miles off."),
  entry("TEA[M] SPORTS", :teapot, :cheer, "On your marks. Get set. Sip."),
  entry("[M]ALE GROOMING", :mug, :proud, "Lovely head on that."),
  entry("WI[N]DOW CLEANER", :lady, :shrug, "Arms up, Mrs. Pike."),
  entry("CROW[N]S FITTED", :bird, :proud, "Open wide and say caw."),
  entry("FULL MOO[N] PARTY", :cow, :cheer, "Dance till they come home!"),
  entry("[N]ICE CAKES", :cake, :shrug, "Eat it before noon."),
  entry("PAW[N] SHOP", :cat, :proud, "Four for the price of three."),
  entry("BAR[N] DANCE", :music, :cheer, "Mind the glasses!"),
  entry("C[O]AT CHECK", :cat, :proud, "Yep. That's a cat."),
  entry("B[O]AT RIDES", :bat, :shrug, "Hold on by the ears."),
  entry("GO[O]D ADVICE", :boat, :proud, "Build an ark."),
  entry("BO[O]TS MENDED", :robot, :shrug, "Have you tried rebooting?"),
  entry("M[O]USE TRAPS", :book, :proud, "Bait it with a sonnet."),
  entry("[O]PEN ALL NIGHT", :book, :shrug, "Dear diary: I was robbed."),
  entry("RO[O]T BEER", :mug, :faint, "It's an acquired taste."),
  entry("[P]IRATE TOURS", :rock, :glare, "THAT'S A ROCK. KEEP MOVING."),
  entry("[P]ANTS PRESSED", :ant, :shrug, "I take no joy in it."),
  entry("EXPERT [P]LUMBER", :tree, :shrug, "Leaks? I wooden know."),
  entry("[P]EARL DIVING", :hat, :cheer, "In you go, my lord."),
  entry("I[Q] TEST KITS", none, :shrug, "Well, somebody has to."),
  entry("[Q] TIPS SOLD HERE", :money, :proud, "Here's one: move uphill."),
  entry("I[Q] QUIZ KIDS", :book, :glare, "Capital of Peru? Quickly!"),
  entry("D[R]IVING SCHOOL", :fish, :cheer, "Lesson one starts NOW."),
  entry("F[R]IEND FINDER", none, :glare, "Found one. It's wet."),
  entry("HO[R]SE RIDES", :hose, :proud, "Hang on. I'll turn the tap."),
  entry("C[R]AB CAKES", :car, :shrug, "Eat up. The meter's running."),
  entry("B[R]AKE SHOP", :cake, :proud, "Won't stop you, but it's warm."),
  entry("T[R]AIL GUIDES", :rat, :proud, "You'll find it at the back."),
  entry("[S]WORDS SHARPENED", none, :glare, "You damp little pilferer."),
  entry("[S]ELF STORAGE", :elf, :proud, "They stack nicely."),
  entry("DE[S]SERT MENU", :cactus, :shrug, "Sand, or sand with a garnish?"),
  entry("[S]LAUGHTER HOUSE", :cow, :cheer, "The cows are delighted."),
  entry("HORSE [S]TABLES", :table, :shrug, "Four legs either way."),
  entry("CO[S]MIC READINGS", :star, :proud, "I foresee a banana peel."),
  entry("S[T]OCK MARKET", :sock, :cheer, "Socks are up two feet!"),
  entry("[T]RUSTY TOOLS", :axe, :glare, "Well, they are NOW."),
  entry("[T]RAIN TICKETS", :cloud, :shrug, "One way. Down."),
  entry("WE DO [T]AXES", :axe, :proud, "You get bigger cuts."),
  entry("BOO[T] CAMP", :ghost, :glare, "Drop and give me twenty wails."),
  entry("STAR[T] HERE", :star, :cheer, "At last, somebody noticed."),
  entry("PAIN[T] STORE", :cactus, :faint, "Ow. Do come again."),
  entry("PO[U]ND CAKE", :duck, :shrug, "May contain duck."),
  entry("PIES BY MY A[U]NT", :ant, :proud, "She's strong for her size."),
  entry("HO[U]SE PAINTER", :hose, :shrug, "It's long, thin work."),
  entry("FA[U]X FUR", :cat, :glare, "It jams every time."),
  entry("DRI[V]ER WANTED", none, :glare, "I'll say."),
  entry("CAR[V]ING LESSONS", :heart, :proud, "And how did that make you feel?"),
  entry("[V]ICE SQUAD", none, :glare, "Freeze!"),
  entry("[W]ITCH DOCTOR", :hand, :cheer, "Left a bit. Lower. Ahh."),
  entry("[W]ANT ADS", :ant, :shrug, "Mind the small print."),
  entry("[W]EIGHT LOSS", none, :shrug, "Six, seven, nine. Oh no."),
  entry("[W]OMEN ONLY", :bird, :faint, "That can't be a good sign."),
  entry("TASTE OF TE[X]AS", :teapot, :proud, "Milk or lemon, partner?"),
  entry("WE TRAP FO[X]ES", none, :glare, "You're next, puddle."),
  entry("LATE[X] BALLOONS", :balloon, :cheer, "Happy last birthday!"),
  entry("NEW A[X]LES", :mug, :shrug, "Don't drive on them."),
  entry("PART[Y] HATS", :hat, :proud, "Brim sold separately."),
  entry("FAIR[Y] CAKES", :cake, :shrug, "They're... adequate."),
  entry("[Y]EARLY CHECKUPS", :moon, :proud, "See you at four in the morning."),
  entry("ARM[Y] SURPLUS", :hand, :shrug, "I did order too many."),
  entry("QUIET [Z]ONE", none, :shrug, "..."),
  entry("CO[Z]Y CABINS", :heart, :shrug, "They're hiding out back."),
  entry("[Z]ANY HATS", :hat, :shrug, "I'm not proud."),
  entry("5[0] FLAVORS", none, :shrug, "Four of them are vanilla."),
  entry("[1]2 EGGS A BOX", :egg, :shrug, "Times are hard."),
  entry("OPEN [2]4 HOURS", :bed, :cheer, "At last, a nap."),
  entry("OPEN [3]65 DAYS", :boat, :cheer, "See you in spring!"),
  entry("[4]0 WINKS MOTEL", :bed, :glare, "Not with all this gurgling."),
  entry("[5]0 CENT COFFEE", :mug, :faint, "And I promised free refills."),
  entry("ROUTE 6[6] DINER", :car, :shrug, "Then where am I?"),
  entry("[7]0 MILES TO GAS", :car, :cheer, "That was quick."),
  entry("1[8] HOLE GOLF", :trophy, :proud, "Care for a quick round?"),
  entry("[9]9 RED BALLOONS", :balloon, :shrug, "It's a shorter song now."),
  entry("PIES $1[.]50", :pie, :proud, "They're very good pies."),
  entry("LET'S EAT[,] GRANDMA", :lady, :faint, "Run, Grandma!"),
  entry("GREAT FUN[!]", :balloon, :shrug, "We're calmer about it now."),
  entry("FRESH FISH[?]", :fish, :cheer, "Oh, good. I did wonder."),
  entry("I[']LL COOK", :pie, :faint, "I'm fine. Achoo. Pie?"),
  entry("CO[-]OP MEETING", :bird, :proud, "The hens have the floor."),
  entry("SOAP [&] CANDY", :cake, :shrug, "It saves on brushing."),
]
