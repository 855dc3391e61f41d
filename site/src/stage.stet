// The canvas, which is painted again whenever what it shows changes.
import browser

import ./paint/scene { Ending, Scene, paint }
import ./pointer
import ./session
import ./show

// The style sheet never makes the stage wider than this.
const max_width = 820

var pixels = sharp_size()

live scene = Scene {
  side: session.side,
  rack: session.seen_rack,
  rolls: session.seen_rolls,
  featured: session.featured.filter_map(index => copy session.seen_rolls.get(index)),
  marks: session.game.marks,
  hinted: session.game.hinted,
  aim: pointer.aim,
  cursor: pointer.square,
  cue: show.cue,
  progress: show.progress,
  ending: session.game.outcome.map(outcome => Ending { picture: session.picture, outcome }),
}

fn sharp_size() -> Int {
  (window_width, _) = Window.size()
  (F64(min(window_width, max_width)) * window.device_pixel_ratio).to_int_clamped(300, 1800)
}

task follow_window {
  loop {
    await Window.wait_for(["resize"])
    @pixels = sharp_size()
  }
}

task repaint {
  restart on @scene, @pixels

  await next_draw()
  canvas = document.element("canvas#stage")
  pen = canvas.get_context("2d") else return
  paint(pen, @scene, @pixels)
}

pub view Stage() {
  <canvas
    id="stage"
    width={@pixels}
    height={@pixels}
    role="img"
    aria-label="The curtain"
    class.pointing={pointer.aim is not none or pointer.square is not none}
    on.pointerdown={pointer.press(event)}
    on.pointermove={pointer.move(event)}
    on.pointerup={pointer.release(event)}
    on.pointerleave={pointer.leave(event)}
    on.contextmenu.prevent={}
    on.pointercancel={pointer.cancel()}
  ></canvas>
}
