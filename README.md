# Bowling Behind the Curtain

This is a puzzle game for a web browser. A faulty pinsetter has arranged its pins in a picture behind a curtain. You roll balls along rows, columns and diagonals, learn only how many pins fall each time, and work out the picture. There are ten frames, from 5×5 to 7×7, and then an open lane of endless creatures.

The page draws on a 2D canvas, and is written in Stet. Stet's pages are experimental, and this one has been tried only in Chromium.

## Getting started

You need Stet, and Node 22.15 or later. Run this, and open http://127.0.0.1:8080.

    stet run --watch

The page opens on frame 1, with 26 balls and 3 resets. Columns have letters and rows have numbers, so A2 is the first square of the second row.

1. Click an arrow marked 2. The page says "Row 2 knocked over 5 pins."
2. That's a pin on every square, so drag from A2 to E2 to mark them. The count's box on the score sheet turns green.
3. Click an arrow marked A. The page says "Column A knocked over 1 pin." A2 had already fallen, so it wasn't counted.
4. Press "Reset pins", and click that arrow again. With A2 standing, the page says "Column A knocked over 2 pins."
5. Roll row 3, which knocks over 4, and press "Hint". The page says "B3 must be a pin, because of roll 4."

Go on until you've marked every pin, and then press "Guess". The ? button has the help, and lists the keys.

## The rules

### Rolls and resets

- A ball counts the pins that are still standing on its line. They stay down until a reset stands the original arrangement up again.
- Balls and resets are both limited. A line that's already swept from end to end counts 0 and costs no ball. A reset can't be spent on a fresh rack, which is one that no ball has been rolled at.
- Each box on the score sheet shows the squares that one ball counted. It turns green when your marks meet the count, and red when they break it. Point at a box, or press it, to see it on the curtain.

### Hints and guesses

- A hint marks one square that the counts force, and names the rolls that force it. It goes by the counts alone, and never by a teaser, a creature's symmetry or the choice of a free roll's line. Its mark is gold, and can't be changed.
- A guess takes a blank square as empty. A right guess is a strike, or a spare if it came after a hint or a free roll. Giving up is a miss.
- A guess that breaks a count is turned back for free, and you're told the first count that it breaks.
- A wrong guess that fits every count is a near miss, and earns a free roll that shows the mistake. Near misses have no limit, so a frame can be won as a spare without rolling a ball.
- A free roll comes with a free reset only if every wrong square has already been swept. That's the only time that pins rise without one of your resets.
- A free roll takes two balls if no single line would tell your guess from the truth. The first sweeps a row, which lets a column tell them apart.
- A free ball takes the shortest line that shows the mistake, so its line may tell you more than its count. If one on a fresh rack isn't at a corner, all four corners are right.

### Frames, practice and points

- A frame's result is the strike, spare or miss of its first game. The strip at the top keeps each result with its points, and shows the frames' total. Points appear only once the curtain has risen.
- Winning a first game scores 10, plus 1 for each ball left, less 2 for each hint and 3 for each near miss, but at least 1. Giving up scores 0, and resets cost nothing. While the game is on, the page says what a win would now score.
- "Play it again" starts a practice game, in a frame or the open lane. It has the usual balls, resets and rules, but earns no points and doesn't say what it's worth. While it's on, the strip hides that frame's picture.
- You can leave a game that's on, and come back to it. "Next frame" leads only to a frame with no result. Once all ten have one, the creature is offered in its place.

### The open lane

- The open lane keeps one creature, whose left mirrors its right. There's no new one until that game is over, even if it's practice.
- Every ten creatures make a card. The page shows which of the ten you're on, the card's total and your best finished card. After the tenth, "New creature" starts a new card.

### Mirror my marks

- This switch is there while a creature's game is on, even in practice, and never in a frame. Click it, tap it, or tab to it and press Space.
- While it's on, whenever you change a square's mark, its mirror image gets the same mark: a pin, empty or blank. Columns A and G are a pair, as are B and F, and C and E. Column D is its own mirror image.
- Turning it on makes the halves match. A blank takes its mirror image's mark, and where two marks differ, the left one wins. Turning it off changes no mark.
- A hint marks just its own square, and mirroring never changes a gold mark. When you turn the switch on, a gold mark wins from either side, and its copy isn't gold. You can still change a gold mark's mirror image, which changes alone, so only such a pair can differ while the switch is on.
- Mirroring costs no ball, reset or point, and doesn't turn a strike into a spare. The score sheet and "Guess" go by all the marks on the curtain.
- The switch starts off, and then stays as you left it: after a reload, in another tab, and from one creature to the next.

### The house

- The house bowls each puzzle blind, by your rules and with the same balls and resets. It knows the board's size, its own counts, and that a creature's left mirrors its right. It takes no hints or free rolls, and stops as soon as every square is forced. Its game of a puzzle is always the same.
- It aims by up to 100 arrangements that fit its counts, all taken as equally likely. It picks the line that tells them apart best while sweeping the fewest squares. The ten frames take it 177 balls, and a creature 11.5 on average. If it ran out on a new picture, it would score 0.
- A first game's ending gives your points, the house's balls and points, and who won.
- Any ending offers "Watch the house". "Next" acts out one roll or reset, after which the house marks every square that's now forced. "Previous" goes back a step, and the curtain rises with the last roll.
- While you watch, you can't roll or mark, the card is hidden, and nothing of yours changes. The watching ends with "Back to my game", a reload, opening another puzzle, or a change in another tab, such as playing the puzzle again. Pressing the puzzle that's in hand, in the strip, doesn't end it.

### Mouse, pen, fingers and keys

- Click an arrow on the wood to roll. Click a square once for a pin, twice if it's empty and a third time to clear it, or drag to mark several. A right click marks a square empty, or rubs that out. A mouse's other buttons mark nothing.
- A pen works as a mouse does, so one tap rolls. Any other button of a pen, such as its side button or eraser, marks as a right click does.
- A finger taps an arrow once to aim, and again to roll. After a roll, its next tap only aims.
- A finger marks as it lands. Two fingers on the stage together mark and roll nothing, and don't zoom. The first one's mark is taken back when the second lands, unless it had dragged on to other squares, when its marks so far stay. Any aim is dropped, and nothing more happens until every finger is lifted.
- A double click is two presses within half a second and 24 pixels. The stage ignores the second if the first was a click on an arrow, or was off the stage, as on a dialog. A key that rolls is dropped only while a ball is seen rolling along that line.
- Your aim, the square that you last pointed at and the keys' cursor all go when your game ends.

### Phones and windows

- On a phone, the stage stays in view while the rest scrolls. It's smaller on a short one, so that the switch and "Guess" fit below it.
- In a window under 360 pixels wide, the buttons for the moves lose their icons, so that they fit one row.
- If the browser restarts its graphics, the stage comes back by itself.

### Saves and tabs

- Games are kept in the browser, all together, so a damaged save starts everything afresh.
- All of a browser's tabs show the same game. Another tab's save drops this tab's aim and ends its drag.
- In a tab that has missed another's moves, the next move or turn of the switch isn't made, and brings the tab up to date instead.
- A "Give up" question that's left open ends that puzzle's game, even a practice game that has been begun since in another tab.
- A save from before there were points gives a frame the points of its finished first game. If practice had replaced that game, a win gets 10 and a miss 0. The card starts empty, and takes in the saved creature only if its first game is still on. Otherwise that creature's ending still gives its points, and the card says that a new creature starts it.
- A version from before points loses the cards, since it drops the recorded points whenever it saves, even from an old tab. The save is then read as one of that version's. A save by a version from before mirroring keeps the marks, and has the switch off.

## What is proved

`stet prove` proves these for every arrangement, every size of board and every order of moves. The files that hold the claims are in site/src.

- **Counts are exact.** Each ball, paid or free, counts and fells just the pins still standing on its straight line, and a reset restores them all. No move rearranges the pins, changes a recorded count or changes a game that's over. A roll costs one ball and a reset one reset, and each is refused just when the rules say. (board, lane, game)
- **You learn only the counts.** A roll tells you nothing else about the pins. A reset, a mark, a hint or a guess that breaks a count tells you nothing that the counts don't. The page is given a picture just when its game is over. (secrecy, progress)
- **Marks and the score sheet are sound.** Mirroring aside, marking changes just its own square, unless that's gold or the game is over. No way of filling in the blanks can mend a broken count, and a fully marked roll is broken just when it holds the wrong number of pins. (game, marks)
- **Hints never mislead.** A hint changes one square's mark, which is so in every arrangement that fits the counts, and stays. The rolls that it names are enough to force it, along with your settled squares if it names those. There's a hint whenever a game is on and a forced square isn't marked rightly. (deduce, hints, game)
- **Guesses are judged by the rules.** Just the true arrangement wins, and it's a strike just when there was no help. A guess that breaks a count changes nothing. A near miss no longer fits after its free roll, costs no ball or reset, and gets a free reset or a second ball only when it needs one. (tiebreak, game)
- **Mirroring follows the rules.** A changed mark is copied just when the switch is on in a creature's game, and a hint never is. Turning the switch on matches the halves as described. Mirroring changes only marks, and never a gold one. The switch can be turned just while a creature's game is on and in hand, and nothing else turns it. (mirror, mirrored_moves, progress)
- **Games and results are kept.** Each puzzle is played with its own picture's pins, and playing one leaves the others alone. Opening or replaying never throws away a game that's on. Only replaying makes a frame practice, and nothing changes its result or points. The next frame has no result, and there's none just when all ten have one. (pictures, progress)
- **Points add up.** A game scores by the formula above. The frames' total, a card's total and the best card are right for the recorded points, and a creature's recorded points are never changed or dropped. (points, progress, card)
- **The house never peeks.** It chooses each move from just the board's size, the symmetry, its resets and its own rolls. Each step is one paid roll or one reset, after which it has marked just the squares forced by what it's given. (house/house, house/knowledge)
- **Numbers on the stage are the ones given.** A badge or a burst shows the count that it's given, and a count that's sounded has that many knocks. (paint/tracks, paint/effects, sound)

The proofs say nothing of a call that panics or never ends. Only the free roll is proved to end without a panic, short of the rack's number overflowing. The proof of secrecy leaves out a guess that fits every count, which is meant to tell you something. It also leaves out mirroring, which is proved to go by the marks and the hinted squares alone.

Two more things are checked. The compiler keeps the page and the house from reading the pins or an unfinished picture, and the house from guessing, by the limits in package.stet. That stops a slip, but not code or a person that sets out to read the page's source or its save. And a saved game is checked against the claims on Lane and Game whenever it's read.

## What is only tested

- **The page is only tested.** Tests play it in Chromium by mouse, pen, fingers and keys, in several tabs and sizes of window, and read back its text and its canvas. That's how we know that a press makes the right move, that the move is saved, that old saves load, and that each count is shown for the right roll. Phones are only emulated, and no test hears a sound or sees a two-ball free roll acted out.
- **That the page gives no pin away is only tested.** Different pictures with the same counts are played side by side, and their text and some of their pixels are compared, but not their sounds or timing.
- **Some choices inside the rules are only tested.** They are telling whether a rack is fresh, which reason a refusal gives, which forced square a hint picks, and that a free ball takes the shortest line. A hint is tested to name no roll that it doesn't need, though in a hard game it may, since that search gives up after 2,000 steps.
- **The card's bookkeeping is only tested.** That covers adding a creature's points once and never for practice, working the card out from them, and leading back to the kept creature. So are the points for a game that an earlier version replaced.
- **The house's success is only tested.** Tests check what it's given, that it finds the picture and then stops, and what it scores, on every frame and 200 creatures. A slow check outside the tests has it bowl all 65,536 creatures, and none takes more than 15 balls.
- **That the balls are enough is only tested.** A player who never guesses can finish every frame, and each creature that's tried.

Speed is only measured. A hint usually takes a hundredth of a second, but its search has no limit, and the hardest game found held the page for 3 seconds. The house bowls its whole game when that's first needed. Frame 9 is the slowest, at a third of a second on a desktop, so a slow phone may take a few seconds.

## Working on it

    stet test              # needs Chromium, with DejaVu Sans Bold as its bold system font
    stet test --scripts    # also runs test/, which needs Python 3
    stet prove
    stet release           # writes the site to site/dist
    stet build slow/every_creature.stet && tmp/every_creature    # after changing the house

The code is in site/src, and the top of site/style.css says which window gets which layout.

- **The rules** know nothing of the page. They are in board, lane, marks, deduce, hints, tiebreak, game, mirror, pictures, points, card and progress. The parts secrecy and mirrored_moves hold only proofs.
- **The house** is in house/. There, knowledge says what's forced, suspects and tactics choose a move, house plays the game, and replay steps through it.
- **Input** comes through keyboard and pointer. The pointer's aim is in pointing, and double_press spots a doubled press.
- **A move** is made by moves, in the saved games that session keeps. Then show acts out its cues, notice says what it came to, and spotlight picks out its rolls.
- **What's shown** comes from seen, which holds back what hasn't been acted out, and gives the house's game while watching is on. The canvas is drawn by stage, with layout, placing and paint/. The rest is in desk, sheet, frames, help, words and sound.
- **Tests** are named for a module, or for a subject such as tabs, touch or room. They share helpers.tests, which sets up games, and player.tests, which works the page. The scripts in test/ do what a page test can't.

The page uses Stet's look, icons, dialogs, shortcuts and tooltips. It leaves out toasts, since a count has to stay on screen until the next move. It leaves out extra/data_table, since the score sheet is a set of diagrams with no columns to sort. It leaves out tabs, whose arrow keys would change the game in hand as the focus passed along the frames.
