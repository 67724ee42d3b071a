# Notes

## Rules that must always hold
1. The note in the mud says my phrase.
2. The flood takes only what it needs: one letter from one sign for each letter of my phrase.
3. I can follow each letter from its sign to the mud. It never vanishes, jumps or changes its paint.
4. Every robbed sign still reads as real words.
5. Any letter can be stolen, as often as my phrase needs it.
6. No letter is taken while its shopkeeper is looking.
7. A show, with any lingering, is never made longer than the time that I gave it. A slow terminal or a
   stall can still make it end late. If that's by more than a second, I'm told before the run ends by itself.
8. However short the cut, rules 1 to 6 hold, and the finished note stays as long as in the full show.
9. The same phrase, seed and options give the same show.
10. On a terminal, whatever the window's size, the finished note stays for all of the extra time,
    unless I asked for a strip.
11. When a run ends by itself, I've been told of every refused line.

## Other rules
- A phrase is put in capitals, `’` and `‘` become `'`, and each run of spaces becomes one, before it's
  checked and its length is counted. Nothing else is respelled.
- Letters are stolen in a shuffled order, and only sort themselves out on the flats.
- Each of the note's lines takes as much as fits, and breaks between words. A word of over 22
  characters may also break after any of `, . ! ? - &` that has a letter or a digit next. A piece that's
  still over 22 starts a new line, and is split with no hyphen. A shorter word is never split.
- A robbed sign may show its gap for a moment, as in P ANTS FOR SALE, before it closes.
- C and L come from COLD DRINKS and PLANTS FOR SALE first. A joke is only repeated, at another shop,
  once all of its letter's jokes have been used.
- No two robbed shops have the same paint. Up to twenty, no two even have the same color of board.
- Lettering has a contrast of at least 3 to 1 with its board.
- In a full show, the first shop gets the whole routine: a sniff at the post, a double back and a wait.
- In a full show, a phrase of two letters or more passes at least one shop that isn't robbed.
- The finished note stays for two to five seconds, by its length, and then for any `--linger`, before
  the next show or question.
- On a terminal, each frame is printed as whole lines over the last one.
- A window that's too small, even for a moment, gets the rest of the show at once as a comic strip.
- Each line of input gets its own show, with the whole of any time limit. A blank line is skipped.
- A refused phrase gets a message on standard error, and the next line is read. The exit code is
  then 1, unless the line was typed at a terminal. It's 2 for a bad option or unreadable input.
- The `Refused` line comes last, even after the message that the input can't be read. A phrase that's
  given as arguments isn't a line, and gets none.
- `--color` overrides `NO_COLOR`. A terminal whose `TERM` is `dumb` or unset is treated as a pipe.
- Color always uses the palette of 256, even if the terminal only says that it has 16.

### Time
- After a stall, such as Ctrl-Z, the show goes on at its usual pace, and doesn't race to catch up.
- For an overrun, a show is timed from when its phrase is read until its output has all been accepted
  and it has lingered. So working it out counts, and waiting for the phrase doesn't. A comic strip can
  run over too, if its reader stalls. So does a show that the machine sleeps through, which can't be
  told from one in which the time of day is set forward.
- `--within` takes a whole number of seconds, at least 1. A phrase's least time counts each character
  but a space, and is scaled by 100 over the speed and rounded up, before any `--linger` is added. A
  refusal gives that least time.
- `--how-long` prints a line for each phrase. It gives the animation's length, with the wait on the note
  and rounded up, even in a pipe or with `--strip`. Refusals, blank lines and exit codes are as for a show.

### Cuts
- At the usual speed, a cut ends at most ten seconds early.
- Each kind of thing is only cut once the kind before is all gone, and what's left of a kind is spread
  along the whole canyon. The opening goes before the first shop's routine.
- A keeper whose feint is cut looks away once the flood sets off for that shop.
- A passed shop that's cut is left out of the canyon.
- The pauses around a theft are cut with its keeper's reaction. A shop keeps both or neither.
- Nothing on the flats is cut. At the usual speed, a robbed sign is wholly in view for half a second
  before its letter goes, and for a second with its gap closed. Its "is left saying" caption stays for
  a second and a half. No caption tells of something that was cut.
- A passed shop's caption goes as the flood arrives at the next shop, before it rears. If that shop's
  feint is cut, the line is blank until the theft.
- With the same seed, the same signs are robbed, in the same order and paints, whatever the limit.
- The comic strip is of the same cut as the animation, which leaves time to linger. It has a panel for
  each robbed sign, and one for the note.

### Lingering
- `--linger` takes a whole number of seconds, which may be 0. They're never shortened to fit a limit or
  to make up for a show that ran late, and they add no panel to a strip.
- Every animated show lingers, even the last, with both lines of its caption. A blank line or a refused
  phrase adds no wait, and Ctrl-C stops it at once.
- In a small window, the last panel stays for just the `--linger`, without the note's usual two to five
  seconds.
- A lingering note is printed again each second, so that typing can't scroll it away. If the window
  is too small, the wait goes on, and nothing is printed until it's big enough again. The note then
  goes below a strip's last panel, and not over it.
