# Reviews

## 2027-01-09, at 5f1b4f4

Two small bugs. Nothing that was tried gave a wrong count, hint or score, lost a game in ordinary play, or panicked.

### What was tried

All but the hint search was on the built page, in Chromium.

- About 5,000 random moves in two tabs, each compared with a separate model: rolls, resets, clicks, right clicks, drags, hints, guesses, the switch, giving up, practice, new creatures, watching and reloads. Counts, marks, the sheet, points and cards all agreed. One run stopped because a tooltip took a click, after the driver had left a pointer resting in each tab. That didn't happen with one pointer.
- Double clicks and double taps on Hint or Guess, held keys, keys with Ctrl or Alt, and a drag that ends off the stage.
- Storage that's full, blocked or damaged, a frozen tab, and a tab brought back by Back.
- About twenty sizes of window.
- Six minutes' search for a slow hint. The worst took 0.15 seconds in a native build.

### Bugs

1. **On a short phone, the stage, the switch and Guess can't be in view together.**
   - Input: open the open lane in a touch window of 375×629, as a small phone has once the browser's bars are showing, and scroll to any position. It's the same at 375×553, 360×560 and 320×568.
   - Right answer: some position shows all three. The mirroring ticket says "On a phone, the whole stage, the switch and "Guess" can be in view together."
   - What it did: no position does. They span about 700 pixels, so Guess is below the window whenever the whole stage is in it. The two sizes in the ticket's case 8 are fine, and so are 360×640, 375×667 and 390×664.

2. **In a tab that's behind, a click that slips by a pixel marks its square, while the page says that it didn't.**
   - Input: in frame 1, roll row 1. Change the save without the tab hearing of it, as the tests do with `is_heard: false`, so that A1 is marked empty. Press on C3, move the mouse one pixel, and let go. A finger that slides within the square does the same.
   - Right answer: C3 stays blank, as it does if the pointer keeps still. README.md says that in such a tab the next move "isn't made".
   - What it did: C3 became a pin and was saved, beside the notice "Another tab has played since, so that move wasn't made." With the switch on, a creature's mirror image was marked too.
   - This should be rare. Chromium caught a tab up by itself after a freeze, and after Back.

### For the owner to decide

README.md names the first three.

- **One damaged game clears them all, without a word.** With one count of frame 2 changed in the save, frame 1's strike and points were gone too. The old text is kept under `bowling-behind-the-curtain.unread`, but the page neither says so nor offers it back.
- **A rollback to before points, or a tab that still runs that version, erases the open lane's cards.** With the fields that it would drop taken out, a best card of 300 was gone.
- **A gold mark's mirror image can be changed alone while the switch is on.** That leaves the kind of slip that the switch is meant to prevent.
- **"Give up" can end a later game than the one that it asked about.** Leave the question open in one tab. In another, win that frame, play it again and roll. "Raise the curtain" in the first tab then ends the practice game. No result or points change.

### What's called proved

In a scratch copy with these five slips, `stet prove` still passed all 187 claims. None of them is in the program, and README.md now says that these parts are only tested.

- A creature's practice game adds its points to the card.
- The card is worked out from no points at all.
- Every reset is refused.
- The house forgets the counts of its earlier racks.
- The house doesn't stop once it has marked every square.
