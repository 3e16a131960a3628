import widgets/shortcuts
import widgets/toasts
import widgets/tooltips
import ./commands
import ./gauges { Gauges }
import ./hand
import ./help { Help }
import ./picture { Picture }
import ./rules/caption { caption_for }
import ./session
import ./shelf { Shelf }
import ./toolbar { IconButton, Toolbar }

var listener = shortcuts.Listener()

live status = caption_for(session.scene, session.setback, hand.tool)

view Page() {
  <main
    class="app dark"
    on.keydown={
      if @listener.press(event, commands.all_shortcuts()) is some(command) {
        commands.run_shortcut(command, event)
      }
    }
  >
    <div class="seascape">
      <Picture/>
      <header>
        <h1>"The Rest of the Iceberg"</h1>
        <IconButton command={:help}/>
        <p class="caption" role="status">{@status}</p>
      </header>
      if session.scene.phase is :afloat(berg) { <Gauges berg={berg}/> }
    </div>
    <Toolbar/>
    <Shelf/>
    if commands.shows_help { <Help on.close={commands.close_help()}/> }
    <toasts.ToastList/>
    <tooltips.Tooltips/>
  </main>
}
