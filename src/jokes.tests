// A person has to read each word that's added here, and agree that it's a real word or a number.
const real_words = """
  $150 0 1 2 4 5 6 65 9 A ADS ADVICE AHEAD AIL AIR ALE ALES ALL ANGER ANT ANTS ANY ARM ARTS
  AUNTS AWFUL AXES BAKE BALLOONS BAR BAT BEAR BEDS BEER BOO BOOMS BOOS BOT BOTS BOX BY CAB
  CABINS CAKE CAKES CAMP CANDY CAPS CAR CARE CARING CAT CENT CHEAP CHECK CHECKUPS CHINS
  CLEANER COFFEE COMIC CONS CONTROL COOK COOP COPS COTS COY CROWS CUBS CUTS DANCE DAY DAYS
  DESERT DIGGER DINER DINING DIVING DO DOCTOR DOLLAR DONKEY DRIER DRINKS EARL EARLY EAT EEL
  EGGS EIGHT ELF EXPERT FACE FAIR FAR FAX FIEND FIN FINDER FINE FIR FISH FITTED FLAVORS FOES
  FOOD FOR FREE FRESH FULL FUN FUR FURNITURE GAS GLASS GOD GOLF GOT GRANDMA GREAT GROOMING
  GUIDES HAIR HATS HERE HEROES HIRE HOLE HOME HORSE HOSE HOURS HOUSE HUG I ICE ILL INSURANCE
  IRATE ITCH KIDS KITS LATE LAUGHTER LESSONS LET'S LIFTS LIVE LOCK LOSS LOVE LOW LUMBER LYING
  MAD MARKET MEETING MENDED MENU MILES MILK MONEY MOO MOSS MOTEL MULE MUSE MY NEW NIGHT NOSE
  OF OLD OMEN ON ONE ONLY OPEN OWL OWLS PAIN PAINTER PANTS PART PARTY PAW PAY PEN PET PIES PIN
  PINT POND PORK PRESSED PRICES PROSPECTOR QUIET QUIZ RAFT RAIN RARE RATS RAVE READ READINGS
  RED REPAIR RESCUE RIDES RINKS ROCKS ROOM ROOMS ROT ROUTE RUSTY SALE SAMPLES SCHOOL SERVICE
  SHARPENED SHOP SIN SOAP SOCK SOCKS SOLD SOUP SPORTS SQUAD STAR STATION STORAGE STORE SUGAR
  SUPPLIES SURGEON SURPLUS TABLES TAIL TASTE TASTING TEA TEAS TEST TICKETS TIPS TO TOOLS TOURS
  TRAP TRAPS TREE TRICKS TRIMS USED WANTED WAR WATER WE WIDOW WIN WINKS WINTER WORDS
  """

test "every robbed sign still reads as real words" {
  known = real_words.words().list()
  for joke in stock {
    expect joke.robbed().words().filter(word => not known.has(word)) == []
  }
}

test "every letter of the alphabet has at least three jokes" {
  for letter in "ABCDEFGHIJKLMNOPQRSTUVWXYZ".bytes { expect with_letter(letter).size >= 3 }
}

test "every digit and common mark has a joke" {
  for letter in "0123456789.,!?'-&".bytes { expect with_letter(letter).size >= 1 }
}

fn robbed_of(letter: u8) -> List<Text> {
  with_letter(letter).map(joke => "{joke.sign} > {joke.robbed()}")
}

expect robbed_of('C').has("COLD DRINKS > OLD DRINKS")
expect robbed_of('L').has("PLANTS FOR SALE > PANTS FOR SALE")
expect robbed_of('Q').has("Q TIPS SOLD HERE > TIPS SOLD HERE")
expect robbed_of('&').has("SOAP & CANDY > SOAP CANDY")
