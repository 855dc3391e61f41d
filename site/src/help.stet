// How to play, in brief on an empty score sheet and in full in a dialog.
import icons { Icon }
import widgets/dialog
import widgets/shortcuts

import ./keyboard
import ./points { for_a_win, hint_cost, near_miss_cost }

pub view Steps() {
  <ol class="steps">
    <li>
      <strong>"Roll. "</strong>
      "A faulty pinsetter has hidden a picture in pins. Bowl along any row, column or diagonal, and you'll learn only how many fell."
    </li>
    <li>
      <strong>"Mind the order. "</strong>
      "Fallen pins stay down, so a ball counts only the squares that no ball has crossed yet. A reset stands them all up again."
    </li>
    <li>
      <strong>"Mark. "</strong>
      "Click a square once for a pin, and twice if it's empty. Drag to mark several."
    </li>
    <li>
      <strong>"Guess. "</strong>
      "Mark every pin where it first stood, and the curtain rises. If your guess fits every count but is wrong, you get a free roll that shows it."
    </li>
  </ol>
}

pub view HelpButton() {
  var is_open = false

  <button
    class="icon ghost"
    aria-label="How to play"
    data-tip="How to play"
    on.click={@is_open = true}
  >
    <Icon name={icons.circle_question_mark}/>
  </button>
  if @is_open {
    <dialog.Dialog class="help" aria-label="Help" on.close={@is_open = false}>
      <h2 tabindex="-1" autofocus>"How to play"</h2>
      <Steps/>
      <h3>"Mouse and fingers"</h3>
      <p>
        "A right click marks a square empty at once, and a mouse's other buttons mark nothing. On a touch screen, use one finger, since two together mark and roll nothing."
      </p>
      <h3>"Scoring"</h3>
      <p>
        "In a frame's first game, a right guess is a "
        <strong>"strike"</strong>
        ". After a hint or a free roll, it's a "
        <strong>"spare"</strong>
        ". A hint marks a square only when your counts force it, and a guess that breaks a count costs nothing."
      </p>
      <p>"The frame keeps that result. Playing it again is practice, which isn't scored."</p>
      <h3>"Points"</h3>
      <p>
        "Winning a first game scores {for_a_win} points, plus 1 for each ball left, less {hint_cost} for each hint and {near_miss_cost} for each near miss, which is a wrong guess that fits every count. A win always scores at least 1, and giving up scores 0. Resets cost nothing."
      </p>
      <p>
        "The strip adds up the frames. In the open lane, every ten creatures make a card of their own, and your best card is kept."
      </p>
      <h3>"Mirror my marks"</h3>
      <p>
        "A creature's left mirrors its right, so the open lane has a switch that copies each mark to its mirror image, for free. Turning it on makes the halves match: a blank takes the other side's mark, and where two marks differ, the left one wins. Turning it off leaves every mark as it is."
      </p>
      <p>
        "A hint marks just its own square, even with the switch on. Its gold mark never changes, so its mirror image changes alone. When you turn the switch on, a gold mark wins from either side."
      </p>
      <h3>"The house"</h3>
      <p>
        "The house bowls each puzzle blind, with the same balls and resets, and is scored as you are. It knows only the board's size, its own counts, and that a creature's left mirrors its right. It takes no hints or free rolls, and stops as soon as every square is forced."
      </p>
      <p>
        "Once your game is over, choose "
        <strong>"Watch the house"</strong>
        " to step through its rolls and see what each one forces."
      </p>
      <h3>"The score sheet"</h3>
      <p>
        "Each box shows the squares that one ball counted. It turns green when your marks meet the count, and red when they break it. Press a box to see it on the curtain."
      </p>
      <h3>"Keys, once you've tabbed to the curtain or clicked it"</h3>
      <shortcuts.Sheet commands={keyboard.commands}/>
      <button class="primary" on.click={@is_open = false}>"Back to the game"</button>
    </dialog.Dialog>
  }
}
