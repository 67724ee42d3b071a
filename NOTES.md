# Notes

## Open questions about the spec
- **How short is a short phrase?** Here it's 60 characters. That's as many letters as can tumble in
  sight at once, and then lie in the mud, on an 80 by 24 terminal. A longer phrase is refused.
- **What about characters outside the alphabet?** Digits and `. , ! ? ' - &` have signs of their
  own. A phrase with anything else, such as an accented letter, is refused and not respelled.
- **Can a program that prints whole lines animate?** Here it does: on a terminal, each frame is
  printed as whole lines over the last one. Anywhere else, the main frames make a comic strip.

## Rules that must always hold
1. The note in the mud says my phrase.
2. The flood takes only what it needs: one letter from one sign for each letter of my phrase.
3. I can follow each letter from its sign to the mud. It never vanishes, jumps or changes its paint.
4. Every robbed sign still reads as real words.
5. Any letter can be stolen, as often as my phrase needs it.
6. No letter is taken while its shopkeeper is looking.
