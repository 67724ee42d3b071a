# Notes

## Open questions about the spec
- **How short is a short phrase?** Here it's 60 characters. That's as many letters as can tumble in
  sight at once, and then lie in the mud, on an 80 by 24 terminal. A longer phrase is refused.
- **What about characters outside the alphabet?** Digits and `. , ! ? ' - &` have signs of their
  own. A phrase with anything else, such as an accented letter, is refused and not respelled.
- **Can a program that prints whole lines animate?** Here it does: on a terminal, each frame is
  printed as whole lines over the last one. Anywhere else, the main frames make a comic strip.
- **Should a show survive a window that's briefly too small?** Here it doesn't. The rest is printed
  at once as a comic strip, which gives the ending away, and the animation comes back with the next
  show. It could pause until there's room. In a window of under 79 columns, the strip's lines wrap.
- **How should a word of more than 22 letters lie in the mud?** Here it goes on in the next line with
  no hyphen, so it looks like two words. A hyphen would have to be stolen, or be the one mark that
  wasn't. The phrase could be refused instead.
- **Must a sign read as real words at the moment of the theft?** Here it says P ANTS FOR SALE for a
  second or two, and in one panel of the strip, to show where the letter was. Then the gap closes.
- **Should typing be hidden during a show?** Here it's echoed, and kept as the next phrase. Each Enter
  moves the picture down a row, and leaves a stale row above it. Hiding it would mean changing the
  terminal's mode, and not just reading lines.

## Rules that must always hold
1. The note in the mud says my phrase.
2. The flood takes only what it needs: one letter from one sign for each letter of my phrase.
3. I can follow each letter from its sign to the mud. It never vanishes, jumps or changes its paint.
4. Every robbed sign still reads as real words.
5. Any letter can be stolen, as often as my phrase needs it.
6. No letter is taken while its shopkeeper is looking.

## Other rules
- A phrase is put in capitals, and each run of spaces becomes one, before its length is counted.
- Letters are stolen in a shuffled order, and only sort themselves out on the flats.
- The note's lines break between words, unless a word is longer than a line.
- C and L come from COLD DRINKS and PLANTS FOR SALE first. A joke is only repeated, at another shop,
  once all of its letter's jokes have been used.
- No two robbed shops have the same paint. Up to twenty, no two even have the same color of board.
- Lettering has a contrast of at least 3 to 1 with its board.
- The first shop gets the whole routine: a sniff at the post, a double back and a wait.
- A phrase of two letters or more passes at least one shop that isn't robbed.
- The finished note stays for two to five seconds, by its length, before the next show or question.
- Each line of input gets its own show, and a blank line is skipped.
- A refused phrase gets a message on standard error, and the next line is read. The exit code is
  then 1, unless the line was typed at a terminal. It's 2 for a bad option or unreadable input.
- `--color` overrides `NO_COLOR`. A terminal whose `TERM` is `dumb` or unset is treated as a pipe.
- Color always uses the palette of 256, even if the terminal only says that it has 16.
