# The Flood Steals Letters

Type a short phrase, and a flash flood sniffs down a canyon of shop signs, pinching the letters that
it needs. COLD DRINKS is left saying OLD DRINKS. At the end the water sinks away, and your phrase
lies in the mud as a ransom note, in the colors of the robbed shops.

```
        ( ...What size are you? )
   ╔═══════════════════▼══╗
   ║    PANTS FOR SALE    ║
   ╚══════════════════════╝
 ____________________________
 ║(_) ooo --╥---╥--   _n_   ║
 ║‾‾‾‾‾‾‾  |==o==|  _(-_-)_ ║
 ║{} [] !  |  _  |   \|_|/  ║
 ║‾‾‾‾‾‾‾  |_| |_|    / \   ║
 ╩══════════════════════════╩
                    (^^)
~~*~~C~~:~~~*~L~~~~~(~~~~:>
```

## Running it
Build it with `stet build`, and run it in a terminal of at least 80 by 24, with 256 colors.

    tmp/main                            # asks for phrases, until Ctrl-D
    tmp/main hello world                # plays one show
    tmp/main --speed 200 --seed 7 help  # twice as fast, and the same show each time
    tmp/main --strip thanks             # a comic strip, with no waiting
    echo 'Back at 5!' | tmp/main --color > strip.txt

A phrase has up to 60 characters, from A to Z, 0 to 9, spaces and `. , ! ? ' - &`. Each letter takes
about ten seconds, and Ctrl-C stops the show. A pipe, a file or a smaller window gets the comic
strip. A pipe or a file has no color unless you ask for it, and `NO_COLOR` turns it off in a terminal.

The 142 jokes are in src/jokes.stet, one to a line. To add one, mark its letter with brackets, and
add any new word to the list in src/jokes.tests.

## What's proved, and what's tested
A show is worked out in full, as a film, before its first frame is printed. The proofs are about that
film and its pictures, for every phrase and seed.

| Rule | Proved | Only tested |
|-|-|-|
| The note says the phrase | The last frame has the phrase's letters, all in view, in reading order and clear of each other. On a line, letters are three or four columns apart unless there's a space between them. | Turning what was typed into a phrase. Where the lines break. The scraps of board around the letters. That no other mark lies on the note's lines, and that it stays long enough to read. |
| It takes only what it needs | One letter comes loose for each of the phrase's, and no others. | That each comes from a shop of its own, and that the signs lose those letters and no others. |
| A letter can be followed | It starts on a sign that has that letter there, in that paint. From then on it's in every frame, keeps its shape and paint, and never shares a cell with another. It moves at most four columns and one row on the screen from one frame to the next. It never goes above the picture or down among the captions. Whenever it's in view, it's drawn with nothing over it. | That it never goes off the left or the right of the picture. Drawing the signs. That each paint is different, can be read on its board and stands out from the water and the mud. |
| The keeper isn't looking | In the frame before a letter comes loose, its keeper has a pose that's marked as not looking. | That those poses are drawn with faces that can't see, and are held as the letter goes. |
| Robbed signs are real words | Nothing. | Every sign, by a list that was read through, and not by a dictionary. |
| Any letter can be stolen | Nothing. | Every letter has at least three signs, and each character that's accepted can be stolen sixty times. The order of the jokes. |
| The show ends | Working out the film never goes on forever, and the letters can't jam on the way to the mud. | That nothing panics. |

Printing the pictures is only tested, as are the options, `NO_COLOR`, the exit codes and a window that
changes size. One script follows every letter of the longest phrases through what the built program
prints on a real terminal.

Checked at run time: indexes, ranges and sums, that a phrase's letters have signs in stock, and that
a robbed sign isn't above or below the picture. If one of those failed while the film was being worked
out, the program would panic before the show began. The proofs say nothing of such a run, and take it
that working out a position doesn't overflow.
