import widgets/dialog
import widgets/tooltips

import ./desk { Desk }
import ./frames { Frames }
import ./help { HelpButton }
import ./sound { SoundButton }
import ./stage { Stage }

view Page() {
  <div class="theater dark">
    <header class="marquee">
      <h1>"Bowling " <span>"Behind the Curtain"</span></h1>
      <Frames/>
      <div class="tools"><SoundButton/><HelpButton/></div>
    </header>
    <main>
      <Stage/>
      <Desk/>
    </main>
    <dialog.ConfirmDialog/>
    <tooltips.Tooltips/>
  </div>
}
