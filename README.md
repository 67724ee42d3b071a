# The Flood Steals Letters

Type a short phrase, and a flash flood sniffs down a canyon of shop signs, pinching the letters that
it needs. COLD DRINKS is left saying OLD DRINKS. At the end the water sinks away, and your phrase
lies in the mud as a ransom note, in the colors of the robbed shops.

```
        ( ...What size are you? )
   ╔═══════════════════▼══╗
   ║    PANTS FOR SALE    ║
   ╚══════════════════════╝
 ____________________________
 ║(_) ooo --╥---╥--   _n_   ║
 ║‾‾‾‾‾‾‾  |==o==|  _(-_-)_ ║
 ║{} [] !  |  _  |   \|_|/  ║
 ║‾‾‾‾‾‾‾  |_| |_|    / \   ║
 ╩══════════════════════════╩
                    (^^)
~~*~~C~~:~~~*~L~~~~~(~~~~:>
```

## Running it
Build it with `stet build`, and run it in a terminal of at least 80 by 24, with 256 colors.

    tmp/main                            # asks for phrases, until Ctrl-D
    tmp/main hello world                # plays one show
    tmp/main --speed 200 --seed 7 help  # twice as fast, and the same show each time
    tmp/main --strip thanks             # a comic strip, with no waiting
    tmp/main --within 90 hi grandma     # cut to fit a minute and a half
    tmp/main --linger 30 hi grandma     # leaves the note up for thirty seconds more
    tmp/main --how-long hello world     # says "129 seconds with --seed 3", or the like
    echo 'Back at 5!' | tmp/main --color > strip.txt

A phrase has up to 60 characters, from A to Z, 0 to 9, spaces and `. , ! ? ' - &`. A word processor's
`’` and `‘` are taken as `'`. Each letter takes about ten seconds, and Ctrl-C stops the show. A pipe, a
file or a smaller window gets the comic strip. A pipe or a file has no color unless you ask for it, and
`NO_COLOR` turns it off in a terminal.

`--within SECONDS` cuts a show that would take longer. The feints go first, then the shops that aren't
robbed, then the keepers' reactions, and last the opening and the first shop's routine. Every sign
keeps its joke, and the note is never hurried. You can ask for as little as 20 seconds plus 3 a letter,
or half of that at `--speed 200`. `--how-long` plays nothing, and gives the length of the show that
the other options would play, with its seed.

The limit only holds on a terminal that keeps up, which takes about 110 KB a second at the usual speed.
No frame is dropped, so a slower one, or Ctrl-Z, makes the show late. There's a second's grace. Beyond
that, standard error gets `A show ran 27 seconds over --within.`, rounded up, just before the next
question or else at the end of the run. If several ran over, it gives the worst. The exit code is the same.

`--linger SECONDS` leaves each finished note up for that much longer, up to an hour. For a party, put
one greeting on each line of a file, and give everyone a minute to take a photo:

    tmp/main --linger 60 < greetings.txt

Those are seconds on the clock, whatever the `--speed`. `--how-long` counts them, and so does
`--within`: with `--within 90 --linger 30`, the rest of the show is cut to a minute, and a phrase that
needs more is refused. If a small window turns the show into a comic strip, its last panel lingers.
`--strip`, a pipe, a file and a dumb terminal never wait.

A greeting that's refused is skipped, and the run ends by naming it on standard error, as in
`Refused: lines 2, 5`. Blank lines count. To find them before the party, add `--how-long`.

A message doesn't wait to be read. If the next phrase was typed ahead, its show starts at once and
scrolls the message away.

The 142 jokes are in src/jokes.stet, one to a line. To add one, mark its letter with brackets, and
add any new word to the list in src/jokes.tests.

## What's proved, and what's tested
A show is worked out in full, as a film, before its first frame is printed. Most proofs are about that
film and its pictures, for every phrase and seed, and however it's cut. That the film is made from
your phrase and options, and is then printed at your speed, is only tested.

| Rule | Proved | Only tested |
|-|-|-|
| The note says the phrase | The last frame has the phrase's letters, all in view, in reading order and clear of each other. On a line, letters are three or four columns apart unless there's a space between them. | Turning what was typed into a phrase. Where the lines break, against a plain model. The scraps of board around the letters. That no other mark lies on the note's lines, and that it stays long enough to read. |
| It takes only what it needs | One letter comes loose for each of the phrase's, and no others. | That each comes from a shop of its own, and that the signs lose those letters and no others. |
| A letter can be followed | It starts on a sign that has that letter there, in that paint. From then on it's in every frame, keeps its shape and paint, and never shares a cell with another. It moves at most four columns and one row on the screen from one frame to the next. It never goes above the picture or down among the captions. Whenever it's in view, it's drawn with nothing over it. | That it never goes off the left or the right of the picture. Drawing the signs. That each paint is different, can be read on its board and stands out from the water and the mud. |
| The keeper isn't looking | In the frame before a letter comes loose, its keeper has a pose that's marked as not looking. | That those poses are drawn with faces that can't see, and are held as the letter goes. |
| Robbed signs are real words | Nothing. | Every sign, by a list that was read through, and not by a dictionary. |
| Any letter can be stolen | Nothing. | Every letter has at least three signs, and each character that's accepted can be stolen sixty times. The order of the jokes. |
| It fits the time | The film that's played has no more frames than fit in `--within` at your speed, after any `--linger` is taken off. A limit is refused if it's under the phrase's least time, and never otherwise. A full show that fits isn't cut. | That on a terminal that keeps up, the show takes that time on the clock, to within a second. That every phrase can be cut to its least time, which is also checked for each show that's cut. In 15,000 tries, the shortest cut always had 8 seconds to spare. That a cut ends at most ten seconds early. The number in a refusal. |
| You're told of an overrun | Given how long a show took, it counts as late just when that's more than a second past its limit, and the seconds are rounded up. | Timing the show. Keeping the worst, and printing it at the right moment. |
| The note lingers | A show that's meant to be animated sets a timer for at least the whole of `--linger`, and waits for it unless it's stopped, even if a small window turns it into a strip. | That this wait comes after the last frame, and lasts that long on the clock and little longer. That the note and its captions stay on the screen meanwhile, and come back after typing. Ctrl-C. That `--strip`, a pipe, a file and a dumb terminal never wait. That `--linger 0` adds no frame and no time. |
| A cut is still funny | Nothing. | What's cut first, and how the rest is spread. How long each sign, its caption and the note stay in view. That the same signs are robbed, and each has its panel. That a passed shop's caption is gone before the next theft. |
| A full show hasn't changed | Nothing. | Two shows are compared with a checksum of their frames, taken before `--within` was added. Two cuts have a later checksum. |
| The show ends | Working out the film, or a cut of it, never goes on forever, and the letters can't jam on the way to the mud. | That nothing panics. |

Also only tested: the choice between an animation and a comic strip, a window that's too small or
changes size, what `--how-long` prints, the list of refused lines, `NO_COLOR` and the exit codes. One
script follows every letter of the longest phrases through what the built program prints on a real
terminal, another times the longest show there, and a third types at a lingering note. A fourth holds
a show up with a slow reader, and a fifth has 100,000 lines refused.

Checked at run time: indexes, ranges and sums, that a phrase's letters have signs in stock, that a
robbed sign isn't above or below the picture, and that the shortest cut fits the time. If one of those
failed while the film was being worked out, the program would panic before the show began. The proofs
say nothing of such a run, and assume that no position is too large a number to work out.
