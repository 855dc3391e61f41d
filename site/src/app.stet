import widgets/dialog

import ./desk { Desk }
import ./stage { Stage }

view Page() {
  <div class="theater dark">
    <header class="marquee">
      <h1>"Bowling " <span>"Behind the Curtain"</span></h1>
    </header>
    <main>
      <Stage/>
      <Desk/>
    </main>
    <dialog.ConfirmDialog/>
  </div>
}
