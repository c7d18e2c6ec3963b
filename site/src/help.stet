// The dialog that explains the valley.
import widgets/dialog
import widgets/shortcuts
import ./life/chain { widest_gap }
import ./life/pennant { pennant_pull }
import ./rules/piles { reach }
import ./toolbar

pub view Help(on.close) {
  <dialog.Dialog class="help" aria-label="How the valley works" on.close={on.close()}>
    <h2 tabindex="-1" autofocus>"How the valley works"</h2>
    <p>
      "Nothing grows on the gravel until llamas carry nutrients to it. They eat in one place and rest in "
      "another, and there they share a dung pile. A ring of grass grows around it."
    </p>
    <ul>
      <li>
        "A llama walks up to {reach} paces to a pile that it knows. To start a new one, have a herd rest well outside the dashed circles, which show while that herd is in hand."
      </li>
      <li>
        "A herd that you lead starts its pile at its pennant. A llama within {pennant_pull} paces walks there to start it, unless the pennant is by water or a known pile is in reach."
      </li>
      <li>
        "Nobody grazes by a fresh pile. The hungriest come back first as its smell fades, and an old garden is a good base for going higher."
      </li>
      <li>
        "Salt draws one fed herd at a time, and only from about half the valley away. Beyond that, lead them."
      </li>
      <li>
        "Gardens link up across {widest_gap} paces of gravel, and widen as they're fed. Link them from the meadow to the ice. One that's not yet linked is circled in purple."
      </li>
      <li>
        "Soil slowly washes back to the old meadow from wherever no llama can graze, such as the walls, the water and the ice. None washes onto the gravel."
      </li>
    </ul>
    <p>
      "This browser keeps your valley for when you come back. The Valleys button shows a shelf with "
      "places for three, where you can begin another, or save one to a file."
    </p>
    <p>"Drag to look around, and scroll or pinch to zoom."</p>
    <p class="wide-only">
      "With a keyboard, tab to the valley. The arrows aim, Enter taps, and + and - zoom."
    </p>
    <shortcuts.Sheet class="wide-only" commands={toolbar.commands}/>
    <button class="primary" on.click={on.close()}>"Back to the valley"</button>
  </dialog.Dialog>
}
