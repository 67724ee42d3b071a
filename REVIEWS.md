# Reviews

## 2027-01-06, after `--linger` was added (c304e7b)
No bug found.

### What I tried
- Every possible cut of 13,720 random phrases, 220 of them drawn from up to 60 characters, and the rest
  short. No letter came within six columns of either side. Every sign and joke's caption had the time
  that NOTES.md gives it, the shortest cut had over 8 seconds to spare, and no cut ended 7 seconds early.
- 419 random cuts from the built program, which between them told all 142 jokes. Each strip had a panel
  for every letter's sign. In most, I also followed each letter from the mud to its sign on a terminal.
- 225 short shows with `--linger 0` matched the program from before `--within`, frame for frame.
- The edges of `--linger`, `--within`, `--speed` and `--seed`, alone and together, up to the largest integer.
- Files with a byte-order mark, CR LF, no last newline, control characters, a line of 50 MB, 200 of the
  longest phrases, and the program's own output. A full disk, closed input, and odd `TERM`s with `NO_COLOR`.
- Typing, Ctrl-Z, Ctrl-C and resizing while a note lingered in tmux, and six shows against a real clock.

### For the owner to decide
NOTES.md allows each of these, but they could catch someone out.
1. **A window that's too small for a moment costs the note all of its lingering.** I ran
   `--seed 1 --speed 200 --linger 10 a`, and made the window 79 columns wide for 0.2 seconds as the
   finished note appeared. It ended after 15 seconds, and not 26. The same resize during the extra time
   costs nothing. In a window of 80 by 23, `--linger 60 < greetings.txt` is all over in a tenth of a
   second. Rule 10 has no such exception. Should a terminal linger on a strip that nobody asked for?
2. **A refused greeting drops out of the party unseen.** Put `it’s a party`, with the curly apostrophe that
   word processors type, between two other lines of the file. In a window of 24 rows, the next show
   scrolls the refusal away at once, and only the exit code of 1 is left to tell. `--how-long < greetings.txt`
   finds such lines beforehand. Should `’` be taken as `'`, or a refusal stay up for a while?
3. **The clock can run a little over `--within`.** The time to work out the show isn't counted. Sixty
   characters with `--speed 5000 --within 10` took 10.3 seconds, and with `--speed 1000000 --within 1`
   took 1.7. That's inside the second that NOTES.md allows, but rule 7 says "never longer".
4. **A phrase that's typed during a show is garbled on the screen.** Each frame sends the cursor back to
   the start of the line, so `next one`, a pause and ` please` shows as ` pleasee`. Only the echo is affected.
5. **A keeper whose feint is cut only looks away once the flood sets off for that shop.** In
   `--seed 2 --within 26 a.`, the second keeper watches from the edge of the first five panels. NOTES.md
   says "looking away from the start". No letter goes while its own keeper looks.

## 2027-01-06, a second review of the same code (ccde661)
No bug found.

### What I tried
- Every frame of 200 shows on a terminal, 704,175 in all, half of the shows with `--within`. Phrases and
  words were sized around the note's line breaks. Each sign that was wholly in view read as its own words,
  those with the gap, or its joke, with nothing over them. "Still to get" always lined up with the phrase.
- Those shows' notes. Each said its phrase, lay wholly on mud, and had no stray mark on its lines and no
  paint twice. The lowest contrast of the 60 paints was 3.39 to 1.
- Phrases that look like options, such as `-5 degrees`, `- love mum` and `help`. Options that are repeated,
  have no value, or are written as `=5`, `+5` or `0x10`. An argument that isn't UTF-8, and a file in UTF-16.
- Pasting several lines with a repeat, a line of 5,000 characters, an arrow key, Backspace, and Ctrl-D in
  the middle of a line or a show. Ctrl-S for 40 seconds, before and during the note, cost no lingering.
- Windows from 0 by 0 to 65,535 square, a nonblocking terminal, one that hangs up, slow ones, and tmux
  with eight colors, where no letter of my note had the color of its board.
- A pipe that's fed a byte at a time and then idles for a minute, a reader that stalls for two minutes,
  and a closed or full standard error. Over 3,000 cut strips in one run, memory stayed near 7 MB.
- A party file that's added to, rewritten, emptied or replaced while it plays.

### For the owner to decide
None of these breaks the spec, and NOTES.md names the gaps behind the first two. The five above still stand.
1. **A slow terminal overruns `--within`, with no warning.** Each frame is printed whole, which takes about
   110 KB a second, and none is dropped. `--seed 1 --within 26 hi` took 24 seconds when read at 200 KB a
   second, 53 at 50 KB, and 228 at the rate of a 115,200 baud line. NOTES.md only promises the time "on a
   terminal that keeps up", but rule 7 and README.md have no such exception. Should it drop frames?
2. **Words that are joined by punctuation can be split anywhere.** `happy birthday,grandma,grandpa` leaves
   `HAPPY`, `BIRTHDAY,GRANDMA,GRAND` and `PA` on three lines, since that's one word of over 22 letters.
   Should such a line break after a comma or a hyphen?
3. **An unquoted `--` drops out of the phrase.** `tmp/main wait -- what` leaves `WAIT WHAT`, since `--` ends
   the options, as it does for most commands. In quotes, the note is `WAIT -- WHAT`.
4. **A greeting that's added to the file during the party is missed.** I added a third line to a file of two
   during its first show. It played the two, and ended with 0.
5. **A passed shop's caption can run on to the next theft.** In `--seed 3 --within 45 hi`, "It hasn't the
   heart." is about UMBRELLAS. The next feint is cut, so it's still up as the flood rears to rob RARE COINS.
