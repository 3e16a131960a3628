// Why the berg behaves as it does, and the keys.
import widgets/dialog
import widgets/shortcuts
import ./commands

pub view Help(on.close) {
  <dialog.Dialog class="help" aria-label="How it works" on.close={on.close()}>
    <h2 tabindex="-1" autofocus>"How it works"</h2>
    <p>
      "Ice is a little lighter than seawater, so only a tenth of a berg shows. Whatever you draw "
      "needs nine times as much ice under it."
    </p>
    <p>
      "That ice has to be in the right places too. Each shape is tilted a little to each side, and "
      "is only accepted if the water turns it back. The tall, thin bergs on posters would fall over! "
      "A wide one, with ledges that reach the surface, is much steadier."
    </p>
    <p>
      "Turn on the forces to see why. Weight pulls down and the water lifts up, and the berg turns "
      "whenever the two arrows are out of line."
    </p>
    <p>
      "If your drawing tips over, it may float lower down. Move slides it into the sea, and Lower it "
      "looks for a depth that works. Nothing that's sunk is lost."
    </p>
    <h3>"Keys"</h3>
    <p>
      "On the picture, the arrow keys move the pointer, in small steps if you hold Shift. Hold Space "
      "to use the tool that's chosen."
    </p>
    <shortcuts.Sheet commands={commands.all_shortcuts()}/>
    <footer><button class="primary" on.click={on.close()}>"Back to the sea"</button></footer>
  </dialog.Dialog>
}
