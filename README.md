# Bowling Behind the Curtain

A faulty pinsetter has arranged its pins in a picture behind a curtain. Roll balls along rows, columns and diagonals, learn only how many pins fall each time, and work out the picture. There are ten frames, from 5×5 to 7×7, and then an open lane of endless creatures.

It's a web page that draws on a 2D canvas, written in Stet. Stet's pages are experimental, and this one has been tried only in Chromium.

    stet run --watch    # serves it at http://127.0.0.1:8080, and needs Node 22.15 or later
    stet test           # the page tests need Chromium
    stet test --scripts # also runs test/, which needs Python 3
    stet prove
    stet release        # writes the site to site/dist
    stet build slow/every_creature.stet && tmp/every_creature    # after changing the house

## How to play

- **Roll** by clicking an arrow on the wood. With a finger, tap once to aim and again to roll. The second half of a double click on an arrow does nothing. Fallen pins stay down, so a ball counts only the squares that no ball has crossed since the last reset.
- **Mark** a square by clicking it: once for a pin, and twice if it's empty. Drag to mark several. A right click marks it empty, or rubs that out. A mouse's other buttons mark nothing.
- **A pen** works as a mouse does, so one tap rolls. Its side button and its eraser mark as a right click does.
- **Two fingers** on the stage together mark and roll nothing, and don't zoom. The first one's mark is taken back when the second lands, unless it had dragged on to other squares, when its marks so far stay. Any aim is dropped, and nothing more happens until every finger is lifted.
- **Read the score sheet.** Each box shows the squares that one ball counted, and turns green or red as your marks meet or break the count. Point at a box or press it to see it on the curtain.
- **Guess** when every pin is marked. A blank square counts as empty. A right guess is a strike, or a spare if it came after a hint or a free roll.
- **Play it again** for practice, in a frame or the open lane. A frame's result is the strike, spare or miss of its first game, and it stays in the strip. A practice game has the usual balls, resets and rules, and isn't scored. While it's on, the strip hides that frame's picture.
- **Next frame** leads only to a frame with no result. Once all ten have one, the creature is offered in its place.

On a phone the stage stays in view while the rest scrolls, and it's smaller on a short one, so that the switch and Guess fit below it. In a window under 360 pixels wide, the buttons for the moves lose their icons, so that they fit one row. The ? button lists the keys. Games are kept in the browser.

## Points

- **Winning a first game** scores 10, plus 1 for each ball left, less 2 for each hint and 3 for each near miss, but at least 1. Giving up scores 0. Resets, and guesses that break a count, cost nothing. While the game is on, the page says what a win would now score.
- **The strip** shows each frame's points under its result, and the frames' total. Points wait for the curtain.
- **The open lane** has its own card of ten creatures. It shows which of the ten you're on, the card's total and your best finished card. After the tenth, "New creature" starts a new card.
- **Practice** earns no points, and doesn't say what it's worth.
- **In a save from before there were points,** a frame's finished first game gets its points. If practice had already replaced that game, a win gets 10 and a miss 0. The card starts empty, and takes in the saved creature only if its first game is still on.

## Mirror my marks

- **The switch** is there while a creature's game is on, first game or practice. The ten frames don't have it. Click it, tap it, or tab to it and press Space.
- **While it's on,** whenever you change a square's mark, its mirror image gets the same mark: a pin, empty or blank. Columns A and G are a pair, as are B and F, and C and E. Column D is its own mirror image.
- **Turning it on** makes the halves match. A blank takes its mirror image's mark, and where two marks differ, the right one takes the left one's. Turning it off leaves every mark as it is.
- **It's free.** It costs no ball, reset or point, and doesn't turn a strike into a spare. The score sheet and Guess go by all the marks on the curtain.
- **It starts off,** also in an earlier version's save, and then stays as you left it: after a reload, in another tab, and from one creature to the next.
- **A hint isn't mirrored.** It marks just its own square, by the counts alone, and leaves the mirror image as it was.
- **Mirroring never changes a hint's gold mark.** When you turn it on, a gold mark wins from either side, and its copy isn't gold. You can still change a gold mark's mirror image, which then changes alone, so only such a pair can differ while the switch is on.

## The house

- **It bowls each puzzle blind,** by your rules and with the same balls and resets. It knows the board's size, its own counts, and that a creature's left mirrors its right. It takes no hints or free rolls, and stops as soon as every square is forced. Its game of a puzzle is always the same.
- **It aims** by up to 100 arrangements that fit its counts, all taken as equally likely, and picks the line that tells them apart best while sweeping the fewest squares. The ten frames take it 177 balls, and a creature 11.5 on average.
- **A first game's ending** gives your points, the house's balls and points, and who won.
- **Watch the house** from any ending. Next acts out one roll or reset, after which the house marks every square that's now forced. Previous goes back a step, and the curtain rises after the last.
- **Nothing of your game is left on show.** Your aim, the square that you last pointed at and the keys' cursor all go when your game ends.
- **While you watch,** you can't roll or mark, and nothing of yours changes. "Back to my game", a reload or opening another puzzle ends the watching, and so does playing that puzzle again in another tab.

## Limits

- **A gold mark's mirror image isn't locked.** It changes alone, even with the switch on. When you turn the switch on, a gold mark wins from either side.
- **A damaged save starts everything afresh,** since all the games are saved together.
- **Going back to a version from before points loses the cards.** It drops the recorded points when it saves, as does a tab that still runs it, and the save is then read as one of that version's. A version from before mirroring turns the switch off in the same way, and keeps the marks.
- **A "Give up" question that's left open ends that puzzle's game,** even a practice game that has been begun since in another tab.
- **On a slow phone, the house may take a few seconds.**

## Where the brief was silent

- **A free roll may come with a free reset.** If every wrong square has already been swept, no ball could tell the guess from the truth, so the house stands the pins up first. That's the only time that pins rise without one of the player's resets.
- **A free roll may take two balls.** Some pairs of arrangements give the same count along every line, with the pins as they stand. Then the house sweeps a row, which lets a column tell them apart.
- **A free roll's line may tell more than its count.** The house picks the shortest line that shows the mistake, and resets only when it has to. So if a free ball on a fresh rack isn't at a corner, all four corners are right. Hints don't use that.
- **Near misses have no limit,** so a frame can be won as a spare without rolling a ball.
- Balls are limited as well as resets. A line that's swept from end to end counts 0 and doesn't cost a ball, and a reset can't be spent on a fresh rack.
- A double click is two presses within half a second and 24 pixels. A finger's tap after a roll aims again, and a key that's pressed twice is dropped only while its ball is seen rolling.
- A guess that breaks a recorded count is turned back, and costs nothing.
- The open lane keeps one creature, and there's no new one until that game is over, even if it's practice.
- All of a browser's tabs show the same game. Another tab's save drops this tab's aim and ends its drag. In a tab that has missed another's moves, the next move or turn of the switch isn't made, and brings the tab up to date. A drag ends there.
- Pressing the puzzle that's in hand, in the strip, doesn't end the watching. The curtain rises with the house's last roll, and needs no press of its own. The card is hidden while you watch.
- A saved creature that the card doesn't take in still gives its points in its ending. The card then says that a new creature starts it.
- The house always finds this game's pictures, but might run out on a new one. It would then score 0, and a test fails for such a frame.
- A hint's mark is gold, and can't be changed. Hints go by the counts alone, and never by a teaser or a creature's symmetry.

## The rules that it keeps

### Proved

These hold for every arrangement, every size of board and every order of moves. The next section says which parts are only tested.

**Rolls and resets**

| Rule | Claims in site/src |
|-|-|
| A line crosses just the squares that a ball reaches by going straight along it, each once. | board.stet |
| Each count, paid or free, is exactly the pins still standing on that line. Those pins fall, and no others do. | lane.stet, game.stet |
| A pin stands unless a ball has crossed it since the last reset, and a reset restores the original arrangement. | lane.stet, game.stet |
| The true arrangement fits every recorded count. No move rearranges the pins or changes a recorded count, and none changes a game that's over. | lane.stet, game.stet |
| Your roll costs one ball. It's refused just when the game is over, no ball is left, or its whole line is already swept. | game.stet |
| Your reset costs one reset. It's refused just when the game is over, no reset is left, or the rack is fresh. | game.stet |
| A roll tells you nothing about the hidden pins but its count. A reset, a mark, a hint or a guess that breaks a count tells you nothing that the counts don't. | secrecy.stet |
| The page is given a picture just when that puzzle's game is over. | progress.stet |

**Marks and hints**

| Rule | Claims in site/src |
|-|-|
| Marking a square gives it that mark and, mirroring aside, changes nothing else. It does nothing if the game is over or a hint has marked that square. | game.stet |
| If your marks break a count, no way of filling in the blanks can mend it. Once all of a roll's squares are marked, its count is broken just when they hold the wrong number of pins. | marks.stet |
| A hint marks one square, and is recorded. Its mark is so in every arrangement that fits the recorded counts, and stays. | deduce.stet, hints.stet, game.stet |
| The rolls that a hint names are enough to force its square. If it also names the squares that you've settled, they're enough together. | hints.stet |
| While a game is on and a forced square isn't marked rightly, there's a hint. | deduce.stet, hints.stet, game.stet |

**Mirroring**

| Rule | Claims in site/src |
|-|-|
| With the switch on, in a creature's game, a mark that you change goes on its mirror image too, unless a hint has marked that. No other mark changes. With it off, or in a frame, marking does just what the rules above say. | mirrored_moves.stet, mirror.stet |
| Whether the switch is on or off, a hint changes just one square's mark, and only as the recorded counts force. A hint that's refused changes none. | mirrored_moves.stet |
| Turning the switch on makes each pair match. A hint's mark wins, then the left mark, then the right, so no marked square goes blank. Turning it off changes no mark. | mirror.stet, progress.stet |
| Mirroring changes only marks, and never a hint's. So it costs no ball, reset or point, and isn't counted as help. | mirror.stet, mirrored_moves.stet, progress.stet |
| The switch can be turned just while the puzzle in hand is a creature whose game is on. No move, opening or replaying turns it. | progress.stet |

**Guesses**

| Rule | Claims in site/src |
|-|-|
| A wrong guess that fits every count is recorded as a near miss, and gets free balls, after which it no longer fits. It costs no ball and no reset. | tiebreak.stet, game.stet |
| A near miss gets a free reset just when every wrong square has been swept. It gets one free ball, or two only if no single ball would tell the guess from the truth. | tiebreak.stet, game.stet |
| A guess wins just when it's the true arrangement. The win is a strike just when there was no hint and no free roll. | game.stet |
| A guess that breaks a count changes nothing, and is told the first count that it breaks. | game.stet |

**Results and points**

| Rule | Claims in site/src |
|-|-|
| Each puzzle is played with its own picture's pins. Playing or restarting one leaves the others alone, and opening one loses no frame's game. | pictures.stet, progress.stet |
| Opening a puzzle or playing one again never throws away a game that's still on. | progress.stet |
| Once a frame has a result, no move, and no opening or replaying of a puzzle, changes it. Until the frame is played again, its result is its game's outcome. | progress.stet |
| Playing a finished puzzle again starts the same game afresh, as practice. Nothing else makes a frame's game practice. | progress.stet |
| The next frame has no result, and there's none just when all ten have one. | progress.stet |
| A win scores 10, plus the balls left, less 2 for each hint and 3 for each near miss, but at least 1. Giving up scores 0, and a game that's on has no points. | points.stet |
| A frame has points just when it has a result. They're those of its first game, and no move, opening or replaying changes them. The frames' total is their sum. | progress.stet |
| Once a creature's points are recorded, no move, opening or replaying changes or drops them. | progress.stet |
| A card's total is the sum of its creatures' points, and the best is the highest of the finished cards. | card.stet |

**The house**

| Rule | Claims in site/src |
|-|-|
| The house never peeks. It chooses each move from just the board's size, whether the picture is mirrored, its resets and its own rolls. | house/house.stet |
| Each of the house's steps is one paid roll or one reset, with no hint or free roll. | house/house.stet |
| After each move, the house has marked just the squares that are forced by the counts that it's given, and by a creature's symmetry. | house/house.stet, house/knowledge.stet |

**Numbers on the stage**

| Rule | Claims in site/src |
|-|-|
| The badge on a ball's track, and the number that bursts out after the ball, each show just the count that they're given. A count that's sounded has that many knocks. | paint/tracks.stet, paint/effects.stet, sound.stet |

### Where the proofs stop

- Apart from the numbers on the stage, the proofs are about the rules, and not the page. That a click makes the right move, and that the page shows its result, is only tested.
- That a badge is given the right roll, and a burst and its knocks the right count, is only tested.
- A rack is fresh until a ball has been rolled at it. Telling whether it is, and so whether you may reset, is only tested.
- The proofs say nothing of a call that panics or never ends. Only the free roll is proved to end without a panic, short of the rack's number overflowing.
- They don't say how long a hint takes, and its search has no limit. In Chromium it usually takes about a hundredth of a second. The worst game that a search for hard ones found held the page for 3 seconds.
- That a move is kept in the saved games, and that the open lane leads back to the kept creature, is only tested.
- It's only tested that the house finds the picture and then stops, how many balls it takes, and what it scores. So is what it's given: all of its own counts, the puzzle's balls and resets, and symmetry just for a creature.
- A creature's points go on the card once, when its first game ends, and never for practice. That's only tested. So is that the card is worked out from those points, and which of the ten creatures is in hand.
- The 10 or 0 for a frame's game that an earlier version replaced is only tested.
- The proof of secrecy leaves out mirroring, which is proved to go by the marks and the hinted squares alone.
- A guess that fits every count is meant to tell the player something, so the proof of secrecy leaves it out.
- The pins are hidden from a player, but not from someone who reads the page's code or the browser's storage.

### Checked by the compiler

The page's code can't read the hidden pins or an unfinished picture. The lane's pins are private, and package.stet lists the few modules that may ask for them, or for a picture. That stops a slip, but not code that sets out to peek, as by reading the saved game's JSON. The house is held to the same limits, and can't guess. Its game is made from the picture, which the page isn't given until the player's game is over.

### Checked as it runs

A saved game is checked against the claims on Lane and Game whenever it's read. If one fails, every game starts afresh.

### Only tested

- **That the page gives no pin away.** The pointer is put on every square of five 7×7 pictures, and two creatures that give the same counts are played side by side. The tests compare the page's text, the stage's attributes and some of the canvas's pixels, but not sounds or timing.
- **That the page shows each roll's count.** Badges and bursts are read off the canvas for every count from 0 to 7, and compared with the notice and the score sheet. So are the bursts of two free balls, and every badge of three random games. The tests know the digits of DejaVu Sans Bold, so that has to be the browser's system font.
- **Practice on the page.** The strip keeps its result through a reload and in a second tab, the ending and the buttons name no score, and a practice game looks just like a first game of another picture with the same counts, but for the line that says what a win scores. Two saves from before practice still load, and a new creature isn't practice.
- **That the house never runs out, and is worth studying.** The tests have it bowl the ten frames and 200 creatures. slow/every_creature.stet, which the gate doesn't run, has it bowl all 65,536 creatures, and none takes more than 15 balls.
- **Points and watching on the page.** What a win is worth, the strip, the card and the ending are read back, through reloads, second tabs and a save from before points. The house's game of frame 9 is checked count by count against the cat. Watching leaves the save as it was, and ends when it should, even in a tab that's behind.
- **That nothing pointed at outlasts a game.** After an aim, a tap, a resting mouse, the keys' cursor or a pressed box, the ending, the house's first steps and practice are compared with how they look after a reload.
- **Mirroring on the page.** The marks are read off the canvas after clicks, right clicks, drags, Space and a hint, and the switch is worked by mouse, finger and keys. It's read back through a reload, a second tab, a tab that's behind and a save from before it. Random clicks, hints and turns of the switch are compared with a plain model.
- **Room on a phone.** The strip is measured in five windows, and the stage, the notice and Next in four. The stage, the switch and Guess are measured once the page is scrolled to Guess, and so are the score sheet's boxes, on upright phones from 320×520 to 500×800 and on sideways ones. Phones are only emulated. No test sees the stage's shadow, so they only leave it 8 pixels.
- **That a hint's search ends soon.** It's run on 40 random games of each frame, on random games of creatures and on five games that were picked for being hard, and compared with a plain search.
- Which forced square a hint picks, and that a free ball takes the shortest line.
- That a hint names no roll that it doesn't need, in 40 random games. In a hard game it may name more, since that search gives up after 2,000 steps.
- That each of the ten frames has enough balls and resets for a player who only deduces and never guesses. So have the creatures that are tried, for a player who uses their symmetry.
- That every count of a rack or a hint can be read on the curtain, in random games.
- **The pointer and the keys.** On a board of each size, every square is given every mark by clicks and by keys, and is dragged across, and every arrow is rolled. Touch is tried on the 5×5 board and in one corner of a 7×7, and a mouse's five buttons on the 5×5, by test/mouse_buttons.py.
- **Several fingers.** Random gestures of two and three are tried on every kind of mark, with the switch on and off.
- **That the stage comes back by itself** after the browser restarts its graphics. test/lost_canvas.py ends Chromium's GPU process, and compares the canvas before and after.
- That a tab that's behind makes no move, that a double press on a dialog doesn't reach the stage, that a double click on an arrow ends just as one click does, and that the stage fits seven sizes of window.
- What's said of a near miss that takes two balls, but not how it's acted out. No frame can have one, and nor can any of 30,000 creatures that were tried.
- All else that the page draws and says, which reason it gives for a refusal, and its saving. Sounds are played in the tests, but nothing checks how they sound.

### Only measured

The house bowls a whole game at once, when it's first needed. Frame 9 is the slowest, at a third of a second in Chromium on a desktop processor. The slowest of 3,000 creatures took 0.06 seconds in Node. With the processor slowed six times, frame 9 took 1.4 seconds. It hasn't been timed on a real phone.

## The code

All of it is in site/src.

- **The rules,** which know nothing of the page: board, lane, marks, deduce, hints, tiebreak, game with its part secrecy, mirror, pictures, points, card, and progress with its part mirrored_moves.
- **The house,** in house/: knowledge is what it knows and what that forces, suspects and tactics choose its move, house plays its game, and replay steps through that for the page.
- **The page's state:** session makes the moves, show and cues act them out, and pointer and keyboard take the input.
- **What's shown:** layout, placing and paint/ draw the canvas in stage. desk, sheet, frames, help, words and sound are the rest.

It uses Stet's look, icons, dialogs, shortcuts and tooltips. It leaves out toasts, since a count has to stay on screen until the next move; extra/data_table, since the score sheet is a set of diagrams with no columns to sort; and tabs, whose arrow keys would change the game in hand as the focus passed along the frames.
