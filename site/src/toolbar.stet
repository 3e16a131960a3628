// The buttons under the picture.
import icons { Icon }
import ./commands { Command }
import ./hand
import ./rules/samples { Sample }
import ./session

pub view Toolbar() {
  <footer class="toolbar">
    <div class="group" role="group" aria-label="History">
      <IconButton command={:undo}/>
      <IconButton command={:redo}/>
      <IconButton command={:start_afresh}/>
    </div>
    if session.scene.phase is :drawing {
      <div class="middle"><DrawingTools/><Samples/></div>
      <Button command={:find} class="primary"/>
    } else {
      <div class="middle">
        <BergTools/>
        if commands.is_available(:lower) { <Button command={:lower} class="lower"/> }
      </div>
      <div class="group">
        <IconButton command={:redraw}/>
        <IconButton command={:find_another}/>
        <Button command={:save} class="primary"/>
      </div>
    }
  </footer>
}

view DrawingTools() {
  <div class="group tools for-drawing" role="group" aria-label="Tools">
    <Button command={:pen} aria-pressed={hand.tool == :pen}/>
    <Button command={:move} aria-pressed={hand.tool == :move}/>
    <Button command={:rub_out} aria-pressed={hand.tool == :eraser}/>
  </div>
}

view Samples() {
  <div class="group samples" role="group" aria-label="Drawings to try">
    <span class="muted wide-only">"Or try"</span>
    for sample in Sample.all {
      <button on.click={commands.try_sample(sample)}>{sample.label}</button>
    }
  </div>
}

view BergTools() {
  <div class="group tools" role="group" aria-label="Tools">
    <Button command={:push} aria-pressed={hand.tool == :push}/>
    <Button command={:melt} class="warm" aria-pressed={hand.tool == :melt}/>
    <Button command={:stand_up} class="stand" data-tip={Command.stand_up.label}/>
    <IconButton command={:forces} aria-pressed={commands.shows_forces}/>
  </div>
}

view Button(command: Command, ...button) {
  <button disabled={not commands.is_available(command)} on.click={commands.run(command)} ...>
    <Icon name={command.icon}/>
    {command.label}
  </button>
}

pub view IconButton(command: Command, ...button) {
  <button
    class="ghost icon"
    aria-label={command.label}
    data-tip={command.label}
    disabled={not commands.is_available(command)}
    on.click={commands.run(command)}
    ...
  >
    <Icon name={command.icon}/>
  </button>
}
