# Bowling Behind the Curtain

A faulty pinsetter has arranged its pins in a picture behind a curtain. Roll balls along rows, columns and diagonals, learn only how many pins fall each time, and work out the picture. There are ten frames, from 5×5 to 7×7, and then an open lane of endless creatures.

It's a web page that draws on a 2D canvas, written in Stet. Stet's pages are experimental, and this one has been tried only in Chromium.

    stet run --watch    # serves it at http://127.0.0.1:8080, and needs Node 22.15 or later
    stet test           # the page tests need Chromium
    stet prove
    stet release        # writes the site to site/dist

## How to play

- **Roll** by clicking an arrow on the wood. With a finger, tap once to aim and again to roll. Fallen pins stay down, so a ball counts only the squares that no ball has crossed since the last reset.
- **Mark** a square by clicking it: once for a pin, and twice if it's empty. Drag to mark several.
- **Read the score sheet.** Each box shows the squares that one ball counted, and turns green or red as your marks meet or break the count. Point at a box or press it to see it on the curtain.
- **Guess** when every pin is marked. A blank square counts as empty. A right guess is a strike, or a spare if it came after a hint or a free roll.

The ? button lists the keys. Games are kept in the browser.

## Where the brief was silent

- **A free roll may come with a free reset.** If every wrong square has already been swept, no ball could tell the guess from the truth, so the house stands the pins up first. That's the only time that pins rise without one of the player's resets.
- **A free roll may take two balls.** Some pairs of arrangements give the same count along every line. Then the house sweeps a row, which lets a column tell them apart.
- Balls are limited as well as resets. A line that's swept from end to end counts 0 and doesn't cost a ball, and a reset can't be spent on a fresh rack.
- A guess that breaks a recorded count is turned back, and costs nothing.
- A hint's mark is gold, and can't be changed. Hints go by the counts alone, and never by a teaser or a creature's symmetry.

## The rules that it keeps

These are proved, for every arrangement and every order of moves.

| Rule | Claims in site/src |
|-|-|
| Each count is exactly the pins still standing on that line. Those pins fall, and no others do. | lane.stet |
| A pin stands unless a ball has crossed it since the last reset, and a reset restores the original arrangement. | lane.stet |
| The true arrangement fits every recorded count. | lane.stet |
| A roll costs one ball and a reset costs one reset. Each is refused just when the game is over, none is left, or it would change nothing. | game.stet |
| Whatever a hint marks is so in every arrangement that fits the recorded counts, and that mark stays right. | deduce.stet, hints.stet, game.stet |
| A wrong guess that fits every count always gets one or two free balls, after which it no longer fits. It costs no ball and no reset. | tiebreak.stet, game.stet |
| The house resets the pins just when every wrong square has been swept. | tiebreak.stet |
| A guess wins just when it's the true arrangement, and one that breaks a count changes nothing. | game.stet |
| When marks break a count, no way of filling in the blanks can fit it. | marks.stet |

These are only tested.

- Which squares a row, a column or a diagonal crosses. Counts are compared with a ball that's walked across a plain grid.
- That a hint is found whenever a square is forced. The search is compared with trying every arrangement of a 3×3 board. It gives up on a square after 20,000 steps, so it could miss a hint, but can't give a wrong one.
- The rolls that a hint names as its reasons.
- That each of the ten frames has enough balls and resets for a player who only deduces and never guesses. That isn't checked for creatures.
- All that the page draws and says, its pointer, touch and keys, and its saving. Sounds are played in the tests, but nothing checks how they sound.

## The code

All of it is in site/src.

- **The rules,** which know nothing of the page: board, lane, marks, deduce, hints, tiebreak, game, pictures and progress.
- **The page's state:** session makes the moves, show and cues act them out, and pointer and keyboard take the input.
- **What's shown:** layout and paint/ draw the canvas in stage. desk, sheet, frames, help, words and sound are the rest.

It uses Stet's look, icons, dialogs, shortcuts and tooltips. It leaves out toasts, since a count has to stay on screen until the next move; extra/data_table, since the score sheet is a set of diagrams with no columns to sort; and tabs, whose arrow keys would change the game in hand as the focus passed along the frames.
