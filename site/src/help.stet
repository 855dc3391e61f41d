// How to play, in brief on an empty score sheet and in full in a dialog.
import icons { Icon }
import widgets/dialog
import widgets/shortcuts

import ./keyboard

pub view Steps() {
  <ol class="steps">
    <li>
      <strong>"Roll. "</strong>
      "A faulty pinsetter has hidden a picture in pins. Bowl along any row, column or diagonal, and you'll learn only how many fell."
    </li>
    <li>
      <strong>"Mind the order. "</strong>
      "Fallen pins stay down, so a ball counts only the squares that no ball has crossed yet. A reset stands them all up again."
    </li>
    <li>
      <strong>"Mark. "</strong>
      "Click a square once for a pin, and twice if it's empty. Drag to mark several."
    </li>
    <li>
      <strong>"Guess. "</strong>
      "Mark every pin where it first stood, and the curtain rises. If your guess fits every count but is wrong, you get a free roll that shows it."
    </li>
  </ol>
}

pub view HelpButton() {
  var is_open = false

  <button
    class="icon ghost"
    aria-label="How to play"
    data-tip="How to play"
    on.click={@is_open = true}
  >
    <Icon name={icons.circle_question_mark}/>
  </button>
  if @is_open {
    <dialog.Dialog class="help" aria-label="Help" on.close={@is_open = false}>
      <h2 tabindex="-1" autofocus>"How to play"</h2>
      <Steps/>
      <h3>"Scoring"</h3>
      <p>
        "In a frame's first game, a right guess is a "
        <strong>"strike"</strong>
        ". After a hint or a free roll, it's a "
        <strong>"spare"</strong>
        ". A hint marks a square only when your counts force it, and a guess that breaks a count costs nothing."
      </p>
      <p>"The frame keeps that result. Playing it again is practice, which isn't scored."</p>
      <h3>"The score sheet"</h3>
      <p>
        "Each box shows the squares that one ball counted. It turns green when your marks meet the count, and red when they break it. Press a box to see it on the curtain."
      </p>
      <h3>"Keys, once you've tabbed to the curtain or clicked it"</h3>
      <shortcuts.Sheet commands={keyboard.commands}/>
      <button class="primary" on.click={@is_open = false}>"Back to the game"</button>
    </dialog.Dialog>
  }
}
