# The Flood Steals Letters

Type a short phrase, and a flash flood sniffs down a canyon of shop signs, pinching the letters that
it needs. COLD DRINKS is left saying OLD DRINKS. At the end the water sinks away, and your phrase
lies in the mud as a ransom note, in the colors of the robbed shops.

```
        ( ...What size are you? )
   ╔═══════════════════▼══╗
   ║    PANTS FOR SALE    ║
   ╚══════════════════════╝
 ____________________________
 ║(_) ooo --╥---╥--   _n_   ║
 ║‾‾‾‾‾‾‾  |==o==|  _(-_-)_ ║
 ║{} [] !  |  _  |   \|_|/  ║
 ║‾‾‾‾‾‾‾  |_| |_|    / \   ║
 ╩══════════════════════════╩
                    (^^)
~~*~~C~~:~~~*~L~~~~~(~~~~:>
```

## Running it
Build it with `stet build`, and run it in a terminal of at least 80 by 24, with 256 colors.

    tmp/main                            # asks for phrases, until Ctrl-D
    tmp/main hello world                # plays one show
    tmp/main --speed 200 --seed 7 help  # twice as fast, and the same show each time
    tmp/main --strip thanks             # a comic strip, with no waiting
    echo 'Back at 5!' | tmp/main --color > strip.txt

A phrase has up to 60 characters, from A to Z, 0 to 9, spaces and `. , ! ? ' - &`. Each letter takes
about ten seconds, and Ctrl-C stops the show. A pipe, a file or a smaller window gets the comic
strip. A pipe or a file has no color unless you ask for it, and `NO_COLOR` turns it off in a terminal.

The 142 jokes are in src/jokes.stet, one to a line. To add one, mark its letter with brackets, and
add any new word to the list in src/jokes.tests.

## What's proved, and what's tested
Proved:
- The plan has exactly one theft for each letter of the phrase, from a sign that has that letter
  there, and no other thefts. That the show acts the plan out is only tested.
- When the stolen letters move, each keeps its shape and paint, goes at most one row and two columns
  beyond where the current takes it, and doesn't move on top of another. Drawing them, and keeping
  them in view, is only tested.

Tested:
- The note says the phrase, and the signs have lost those letters and no others.
- Every letter can be followed, frame by frame, from the mud back to a sign of its own. A script does
  this with the longest phrases, from what the built program prints on a real terminal.
- Every robbed sign is made of real words or numbers, by a list that was read through, and not by a
  dictionary. Every letter has at least three signs, and can be stolen sixty times.
- No letter is taken while its shopkeeper is looking.

Checked at run time: that the letters don't jam on the way to their places in the mud. The program
would stop with a panic if they did.
