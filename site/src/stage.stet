// The canvas, which is painted again whenever what it shows changes.
import browser

import ./double_press
import ./keyboard
import ./paint/scene { Scene, paint }
import ./pointer
import ./pointing
import ./seen
import ./session
import ./show
import ./spotlight
import ./watching

// The style sheet never makes the stage wider than this.
const max_width = 820

var pixels = sharp_size()

// A browser that restarts its graphics gives the canvas back blank.
var times_restored = 0

pub live cursor = if keyboard.cursor is none { pointing.square } else { keyboard.cursor }

live scene = Scene {
  side: session.side,
  rack: seen.rack,
  rolls: seen.rolls,
  featured: spotlight.featured.filter_map(index => copy seen.rolls.get(index)),
  marks: seen.marks,
  hinted: seen.game.hinted,
  aim: pointing.aim,
  cursor: @cursor,
  cue: show.cue,
  progress: show.progress,
  ending: seen.ending,
  is_the_house: watching.is_on,
}

fn sharp_size() -> Int {
  (window_width, _) = Window.size()
  (F64(min(window_width, max_width)) * window.device_pixel_ratio).to_int_clamped(300, 1800)
}

task follow_window {
  loop {
    await Window.wait_for(["resize"])
    @pixels = sharp_size()
  }
}

// Nothing stays pointed at once its game is over, or has left the stage.
task forget_old_game {
  restart on session.puzzle, session.game.is_over()

  pointer.cancel()
  keyboard.hide_cursor()
}

task repaint {
  restart on @scene, @pixels, @times_restored

  await next_draw()
  canvas = document.element("canvas#stage")
  pen = canvas.get_context("2d") else return
  paint(pen, @scene, @pixels)
}

pub view Stage() {
  <canvas
    id="stage"
    width={@pixels}
    height={@pixels}
    role="application"
    tabindex="0"
    aria-label="The curtain. The arrow keys move, Space marks, and 1 to 4 roll a ball."
    class.pointing={pointing.aim is not none or pointing.square is not none}
    on.mount={
      double_press.hear_presses_off_stage()
      element.on_contextrestored(_ => @times_restored += 1)
    }
    on.keydown={keyboard.press(event)}
    on.blur={keyboard.hide_cursor()}
    on.pointerdown={
      keyboard.hide_cursor()
      pointer.press(event)
    }
    on.pointermove={pointer.move(event)}
    on.pointerup={pointer.release(event)}
    on.pointerleave={pointer.leave(event)}
    on.contextmenu.prevent={}
    on.pointercancel={pointer.interrupt(event)}
  ></canvas>
  <p id="cursor" class="sr-only" aria-live="polite">{keyboard.description}</p>
}
