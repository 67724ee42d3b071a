# The Flood Steals Letters

Type a short phrase, and a flash flood sniffs down a canyon of shop signs, pinching the letters that
it needs. COLD DRINKS is left saying OLD DRINKS. At the end the water sinks away, and your phrase
lies in the mud as a ransom note, in the colors of the robbed shops.

```
        ( ...What size are you? )
   ╔═══════════════════▼══╗
   ║    PANTS FOR SALE    ║
   ╚══════════════════════╝
 ____________________________
 ║(_) ooo --╥---╥--   _n_   ║
 ║‾‾‾‾‾‾‾  |==o==|  _(-_-)_ ║
 ║{} [] !  |  _  |   \|_|/  ║
 ║‾‾‾‾‾‾‾  |_| |_|    / \   ║
 ╩══════════════════════════╩
                    (^^)
~~*~~C~~:~~~*~L~~~~~(~~~~:>
```

## Running it
Build it, and run it in a terminal of at least 80 by 24, with 256 colors.

    stet build
    tmp/main hello world                      # plays one show
    tmp/main                                  # asks for phrases, until Ctrl-D
    tmp/main --speed 200 --seed 7 help        # is twice as fast, and the same show each time
    tmp/main --strip thanks                   # prints a comic strip, with no waiting
    tmp/main --within 90 hi grandma           # is cut to fit a minute and a half
    tmp/main --linger 30 hi grandma           # leaves the note up for thirty seconds more
    tmp/main --how-long --seed 3 hello world  # says "129 seconds with --seed 3"
    echo 'Back at 5!' | tmp/main --color > tmp/strip.txt

A phrase has up to 60 characters, from A to Z, 0 to 9, spaces and `. , ! ? ' - &`, and any other is
refused. A word processor's `’` and `‘` are taken as `'`. A `--` by itself ends the options, so to keep
one, quote the whole phrase, as in `tmp/main 'wait -- what'`.

Each letter takes about ten seconds, and Ctrl-C stops the show. A pipe, a file or a smaller window gets
the comic strip. A pipe or a file has no color unless you ask for it, and `NO_COLOR` turns it off in a
terminal.

What you type during a show is echoed garbled, but it's kept as the next phrase. A message doesn't
wait to be read, so if the next phrase was typed ahead, its show starts at once and scrolls the message away.

### Fitting a time
`--within SECONDS` cuts a show that would take longer. The feints go first, then the shops that aren't
robbed, then the keepers' reactions, and last the opening and the first shop's routine. Every sign
keeps its joke, and the note is never hurried. You can ask for as little as 20 seconds plus 3 a letter,
or half of that at `--speed 200`. `--how-long` plays nothing, and gives the length of the show that
the other options would play, with its seed. It picks a seed if you don't give one.

The limit only holds on a terminal that keeps up, which takes about 110 KB a second at the usual speed.
No frame is dropped, so a slower one, or Ctrl-Z, makes the show late. Nor does a cut leave room for the
moment that it takes to work the show out. There's a second's grace. Beyond that, standard error gets
`A show ran 27 seconds over --within.`, rounded up, just before the next question or else at the end
of the run. If several ran over, it gives the worst. The exit code is the same.

### Running a party
`--linger SECONDS` leaves each finished note up for that much longer, up to an hour. Put one greeting
on each line of a file, and give everyone a minute to take a photo:

    printf '%s\n' 'Happy birthday, Jo!' 'Cake at 5' > tmp/greetings.txt
    tmp/main --linger 60 < tmp/greetings.txt

Those are seconds on the clock, whatever the `--speed`. `--how-long` counts them, and so does
`--within`: with `--within 90 --linger 30`, the rest of the show is cut to a minute, and a phrase that
needs more is refused. If a small window turns the show into a comic strip, its last panel lingers.
`--strip`, a pipe, a file and a dumb terminal never wait.

A greeting that's refused is skipped, and the run ends by naming it on standard error, as in
`Refused: lines 2, 5`. Blank lines count. To find them before the party, add `--how-long`. Finish the
file before you start, since a greeting that's added during the party may be missed.

### Adding a joke
The 142 jokes are in src/jokes.stet, one to a line. To add one, mark its letter with brackets, and
add any new word to the list in src/jokes.tests.

## What's proved, and what's only tested
These two commands check all of it:

    stet prove --thorough
    stet test --thorough --scripts

A show is worked out in full, as a film, before its first frame is printed. Most proofs are about that
film and its pictures, for every phrase and seed, and however it's cut. That the film is made from
your phrase and options, and is then printed at your speed, is only tested.

### Rules with a proof
**The note says the phrase.** It's proved that the last frame has the phrase's letters, all in view, in
reading order and clear of each other. On a line, they're three or four columns apart unless there's a
space between them. Only tests check that what you typed becomes the right phrase, that the lines break
where a plain model breaks them, and that each letter has its scrap of board. They also check that no
other mark lies on the note's lines, and that it stays long enough to read.

**The flood takes only what it needs.** It's proved that one letter comes loose for each of the phrase's,
and no others. Only tests check that each comes from a shop of its own, and that the signs lose those
letters and no others.

**A letter can be followed.** It's proved that a letter starts on a sign that has that letter there, in
that paint. From then on it's in every frame, keeps its shape and paint, and never shares a cell with
another. It moves at most four columns and one row on the screen from one frame to the next, and never
goes above the picture or down among the captions. Whenever it's in view, it's drawn with nothing over
it. Only tests check that it never goes off the left or the right of the picture, and that the signs
are drawn properly. They also check that each paint is different, can be read on its board, and stands
out from the water and the mud.

**The keeper isn't looking.** It's proved that in the frame before a letter comes loose, its keeper has
a pose that's marked as not looking. Only tests check that those poses are drawn with faces that can't
see, and are held as the letter goes.

**The show fits its time.** It's proved that the film that's played has no more frames than fit in
`--within` at your speed, after any `--linger` is taken off. A limit is refused if it's under the
phrase's least time, and never otherwise, and a full show that fits isn't cut. Only tests check that on
a terminal that keeps up, the show takes that time on the clock, to within a second. They also check
that a cut ends at most ten seconds early, that a refusal gives the right number, and that every phrase
can be cut to its least time. In 15,000 tries, the shortest cut always had 8 seconds to spare.

**You're told of an overrun.** Given how long a show took, it's proved that it counts as late just when
that's more than a second past its limit, and that the seconds are rounded up. Only tests check that
the show is timed properly, and that the worst overrun is kept and printed at the right moment.

**The note lingers.** It's proved that a show that's meant to be animated sets a timer for at least the
whole of `--linger`, and waits for it unless it's stopped, even if a small window turns it into a strip.
Only tests check that this wait comes after the last frame, lasts that long on the clock and little
longer, and ends at Ctrl-C. They check that the note and its captions stay on the screen meanwhile, and
come back after typing. They also check that `--strip`, a pipe, a file and a dumb terminal never wait,
and that `--linger 0` adds no frame and no time.

**The show ends.** It's proved that working out the film, or a cut of it, never goes on forever, and
that the letters can't jam on the way to the mud. Only tests check that nothing panics.

### Rules that are only tested
- **Robbed signs are real words.** Every sign is held to a list that was read through, and not to a
  dictionary.
- **Any letter can be stolen.** Every letter has at least three signs, each character that's accepted
  can be stolen sixty times, and the jokes come in their proper order.
- **A cut is still funny.** Things are cut in the order above, and what's left is spread along the
  canyon. Each sign, its caption and the note stay in view long enough. The same signs are robbed, each
  has its panel, and a passed shop's caption is gone before the next theft.
- **A seed repeats its show.** Two full shows, two cuts and two comic strips are compared with checksums.
- **The command does as this page says.** Tests cover the choice between an animation and a comic strip,
  a window that's too small or changes size, what `--how-long` prints, the list of refused lines,
  `NO_COLOR` and the exit codes.

The scripts in test/ run the built program:
- longest_show.py follows every letter of the longest phrases through what's printed on a real terminal.
- keeps_time.py times the longest show by a real clock.
- lingers.py types at a lingering note.
- runs_late.py holds a show up with a slow reader, and checks the overrun that it reports.
- names_refused_lines.py has 100,000 lines refused, and checks that each is named.
- unreadable_input.sh gives the program input that can't be read.

### What's checked at run time
The program checks its indexes, ranges and sums as it runs. It also checks that a phrase's letters have
signs in stock, that a robbed sign isn't above or below the picture, and that the shortest cut fits the
time. If one of those failed while the film was being worked out, the program would panic before the
show began. The proofs say nothing of such a run, and assume that no position is too large a number to
work out.
