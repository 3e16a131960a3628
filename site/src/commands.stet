// Everything that a button or a shortcut can ask for.
import icons
import widgets/shortcuts
import ./album
import ./hand
import ./rules/samples { Sample }
import ./rules/stage { Stage }
import ./session

pub table Command | label: Str              | keys: Str     | icon: icons.Drawing {
  undo            | "Undo"                  | "mod+z"       | icons.undo_2
  redo            | "Redo"                  | "mod+shift+z" | icons.redo_2
  start_afresh    | "New drawing"           | "n"           | icons.file_plus
  pen             | "Pen"                   | "i"           | icons.pen_line
  move            | "Move"                  | "v"           | icons.move
  rub_out         | "Rub out"               | "r"           | icons.eraser
  find            | "Find the rest"         | "f"           | icons.sparkles
  find_another    | "Try another underside" | "a"           | icons.dices
  lower           | "Lower it"              | "l"           | icons.arrow_down_to_line
  redraw          | "Change the drawing"    | "d"           | icons.pencil
  push            | "Push"                  | "p"           | icons.hand
  melt            | "Melt"                  | "m"           | icons.flame
  stand_up        | "Stand it up"           | "u"           | icons.rotate_ccw_square
  save            | "Save stage"            | "s"           | icons.camera
  forces          | "Show the forces"       | "w"           | icons.arrow_down_up
  help            | "How it works"          | "?"           | icons.circle_question_mark
}

pub var shows_forces = false
pub var shows_help = false

pub fn is_available(command: Command) -> Bool {
  match command {
    :undo => session.can_undo
    :redo => session.can_redo
    :start_afresh => not session.scene.sketch.lines.is_empty()
    :pen | :move | :rub_out => session.scene.phase is :drawing
    :find => session.scene.phase is :drawing and session.scene.sketch.tip is not none
    :find_another => session.scene.phase is :afloat(_) | :melted
    :lower => session.scene.can_be_lowered()
    :push | :melt | :forces => session.scene.phase is :afloat(_)
    :stand_up => session.scene.can_stand_up()
    :help => true
    :save => session.scene.phase is :afloat(_) and album.is_ready
    :redraw => session.scene.phase is not :drawing
  }
}

// A key or a second finger can do this in the middle of a gesture, which has to end first.
pub fn run(command: Command) {
  if not is_available(command) { return }
  hand.end_gesture()
  match command {
    :undo => session.step_back()
    :redo => session.step_forward()
    :start_afresh => {
      session.start_afresh()
      hand.choose(:pen)
    }
    :pen => hand.choose(:pen)
    :move => hand.choose(:move)
    :rub_out => hand.choose(:eraser)
    :find | :find_another => {
      session.find_underside()
      hand.choose(:push)
    }
    :lower => if session.lower() { hand.choose(:push) }
    :save => if session.scene.phase is :afloat(berg) { album.save(berg) }
    :forces => @shows_forces = not @shows_forces
    :help => @shows_help = true
    :push => hand.choose(:push)
    :melt => hand.choose(:melt)
    :stand_up => session.stand_up()
    :redraw => session.return_to_drawing()
  }
}

// Children lean on keys, so only Undo and Redo go on for as long as theirs are held.
pub fn run_shortcut(command: Command, key: KeyEvent) {
  if not key.repeat or command is :undo | :redo { run(command) }
}

pub fn close_help() { @shows_help = false }

pub fn try_sample(sample: Sample) {
  hand.end_gesture()
  session.draw_sample(sample)
}

pub fn open_stage(stage: Stage) {
  hand.end_gesture()
  session.resume(stage)
}

pub fn all_shortcuts() -> List<shortcuts.Command<Command>> {
  Command.all.map(command => shortcuts.Command {
    id: command,
    label: command.label,
    keys: command.keys,
  })
}
