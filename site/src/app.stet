// The page: the picture, with its panels over it.
import widgets/dialog
import widgets/shortcuts
import widgets/toasts
import widgets/tooltips
import ./almanac { Almanac }
import ./life/llama { Llama }
import ./life/runoff
import ./portrait { Portrait }
import ./presses
import ./rules/pasture { Pasture }
import ./session
import ./shelf { Contents, Hold }
import ./shelf_dialog { ShelfDialog }
import ./stage { Stage }
import ./toolbar { Toolbar }

// Only a llama eats or leaves dung, so what's claimed of llamas covers every bite and dropping.
claim never uses Pasture.graze except [Llama.tick]
claim never uses Pasture.relieve except [Llama.tick]

// Likewise, what's claimed of the runoff covers all the soil that washes.
claim never uses Pasture.wash except [runoff.wash]

// Nothing else writes to storage, and a valley is only removed once the viewer has said yes.
claim never uses Storage.set except [Hold.keep, Contents.remove, shelf.note_last_open]
claim before Contents.remove(_) { dialog.confirm returned true }

view Page() {
  var keys = shortcuts.Listener()

  <main
    class="dark"
    on.mount={presses.watch_panels()}
    on.keydown={if @keys.press(event, toolbar.commands) is some(order) { toolbar.obey(order) }}
  >
    <Stage/>
    if stage.has_gpu == false {
      <p class="notice panel">"This page needs WebGPU."</p>
    } else {
      <div class="corner">
        <Almanac/>
        if session.play.watched is some(id) { <Portrait id={id}/> }
      </div>
      if session.is_elsewhere {
        <div class="notice panel elsewhere" role="alert">
          <p>"This valley is open in another tab."</p>
          <button class="primary" on.click={session.play_here()}>"Play here"</button>
        </div>
      }
      <Toolbar/>
      if shelf_dialog.is_showing { <ShelfDialog/> }
    }
    <dialog.ConfirmDialog/>
    <toasts.ToastList/>
    <tooltips.Tooltips/>
  </main>
}
