# Reviews

## 2027-01-09, at 5f1b4f4

Two small bugs. Nothing that was tried gave a wrong count, hint or score, lost a game in ordinary play, or panicked.

### What was tried

All but the hint search was on the built page, in Chromium.

- About 5,000 random moves in two tabs, each compared with a separate model: rolls, resets, clicks, right clicks, drags, hints, guesses, the switch, giving up, practice, new creatures, watching and reloads. Counts, marks, the sheet, points and cards all agreed. One run stopped because a tooltip took a click, after the driver had left a pointer resting in each tab. That didn't happen with one pointer.
- Double clicks and double taps on Hint or Guess, held keys, keys with Ctrl or Alt, and a drag that ends off the stage.
- Storage that's full, blocked or damaged, a frozen tab, and a tab brought back by Back.
- About twenty sizes of window.
- Six minutes' search for a slow hint. The worst took 0.15 seconds in a native build.

### Bugs

1. **On a short phone, the stage, the switch and Guess can't be in view together.**
   - Input: open the open lane in a touch window of 375×629, as a small phone has once the browser's bars are showing, and scroll to any position. It's the same at 375×553, 360×560 and 320×568.
   - Right answer: some position shows all three. The mirroring ticket says "On a phone, the whole stage, the switch and "Guess" can be in view together."
   - What it did: no position does. They span about 700 pixels, so Guess is below the window whenever the whole stage is in it. The two sizes in the ticket's case 8 are fine, and so are 360×640, 375×667 and 390×664.

2. **In a tab that's behind, a click that slips by a pixel marks its square, while the page says that it didn't.**
   - Input: in frame 1, roll row 1. Change the save without the tab hearing of it, as the tests do with `is_heard: false`, so that A1 is marked empty. Press on C3, move the mouse one pixel, and let go. A finger that slides within the square does the same.
   - Right answer: C3 stays blank, as it does if the pointer keeps still. README.md says that in such a tab the next move "isn't made".
   - What it did: C3 became a pin and was saved, beside the notice "Another tab has played since, so that move wasn't made." With the switch on, a creature's mirror image was marked too.
   - This should be rare. Chromium caught a tab up by itself after a freeze, and after Back.

### For the owner to decide

README.md names the first three.

- **One damaged game clears them all, without a word.** With one count of frame 2 changed in the save, frame 1's strike and points were gone too. The old text is kept under `bowling-behind-the-curtain.unread`, but the page neither says so nor offers it back.
- **A rollback to before points, or a tab that still runs that version, erases the open lane's cards.** With the fields that it would drop taken out, a best card of 300 was gone.
- **A gold mark's mirror image can be changed alone while the switch is on.** That leaves the kind of slip that the switch is meant to prevent.
- **"Give up" can end a later game than the one that it asked about.** Leave the question open in one tab. In another, win that frame, play it again and roll. "Raise the curtain" in the first tab then ends the practice game. No result or points change.

### What's called proved

In a scratch copy with these five slips, `stet prove` still passed all 187 claims. None of them is in the program, and README.md now says that these parts are only tested.

- A creature's practice game adds its points to the card.
- The card is worked out from no points at all.
- Every reset is refused.
- The house forgets the counts of its earlier racks.
- The house doesn't stop once it has marked every square.

## 2027-01-09, a second look, at 20cf437

Three more small bugs, all on the stage. Nothing that was tried gave a wrong count, hint, free roll or score, lost a game, or panicked. The code hasn't changed since the review above, so its two bugs still stand.

### What was tried

This looked where the review above didn't. All but the search for two-ball near misses was on the released page, in Chromium. Phones were emulated.

- About 3,200 hints, 260 refusals of one and 1,900 near misses, in 694 random games, each checked by a separate solver. Every hint was forced, and named just the rolls that it needed. None was held back, and every free ball took the shortest line that showed the mistake.
- Every step of the house's game on the ten frames and 30 creatures, by the same solver. Its counts, its number of newly forced squares and its points all agreed.
- A near miss that takes two balls, which README.md says is never acted out in a test. No frame can have one, and nor can any of the 65,536 creatures.
- Saves made by playing builds from before practice, points and mirroring, and a save with all ten frames and 5,000 creatures' points.
- Two fingers, a long press, a pen, a mouse's other buttons, and turning the phone between an aim and its roll.
- Double presses on Give up and on the buttons that follow it, in six windows, and giving up a creature that another tab has replaced.
- A full strip in 152 sizes of window, large text, forced colors, a slowed processor, and a restart of the browser's graphics process.

### Bugs

1. **On a touch screen, the player's last aim or square is drawn all through the house's game.**
   - Input: in frame 1, tap row 5's arrow once, so that it only aims. Give up, choose "Watch the house", and press Next.
   - Right answer: only the house's ball, tracks and marks. The points ticket says that watching "closes the curtain on a fresh rack", and the aim isn't the house's.
   - What it did: a ball waits at row 5, with its dotted line and ringed squares, as if that were the house's next roll. It's still there nine moves later, and in the fresh game after "Play it again".
   - An ordinary win does the like. Tap in the heart, ending on C5, then guess and watch. C5 is outlined on the house's curtain, and the house's box for row 5 is lit on the sheet.

2. **A mouse's Back button changes the mark that's under the pointer.**
   - Input: in frame 1, mark B2 as a pin. With the pointer over B2, press the mouse's Back button, and then return to the page.
   - Right answer: B2 is still a pin, since the player only left the page.
   - What it did: the browser went back, and B2 was saved as empty. The Forward and middle buttons mark a square too.

3. **The stage stays blank after the browser restarts its graphics.**
   - Input: in frame 1, roll row 2 and let the ball finish. End Chromium's GPU process, as `Browser.crashGpuProcess` does in the DevTools protocol, and keep the pointer off the stage.
   - Right answer: the stage is drawn again once the browser has restored the canvas.
   - What it did: the canvas was restored, but was still empty seconds later, with no curtain, arrows or marks. A tap on the empty stage brought it back, and also marked the unseen square under the finger. The saved game was otherwise unharmed.
   - I saw this only by ending that process on purpose, and don't know how often players would meet it.

### For the owner to decide

- **A pinch on the curtain marks squares.** At 390×844, spreading two fingers from B2 and D4 didn't zoom, and made B2, D4 and E5 pins. There's no undo.
- **On a slow phone, the house may miss the ticket's "No press waits more than a second for it".** README.md says that it hasn't been timed on one. After a reload, opening a finished frame 9 took 0.25 seconds here, 0.9 to 1.0 with the processor slowed four times, and 1.4 with it slowed six times.
