// The keyboard shortcuts.
import widgets/shortcuts { Command }
import ./senses
import ./show
import ./views/controls
import ./workshop

pub type Shortcut = play | skip | nose | undo | redo

pub const commands: List<Command<Shortcut>> = [
  Command { id: :play, label: "Play or pause", keys: "p" },
  Command { id: :skip, label: "Skip ahead", keys: "s" },
  Command { id: :nose, label: "Nose’s view", keys: "n" },
  Command { id: :undo, label: "Undo", keys: "mod+z" },
  Command { id: :redo, label: "Redo", keys: "mod+shift+z" },
]

var listener = shortcuts.Listener()

pub fn press(event: KeyEvent) {
  if event.key == "Escape" { workshop.cancel_stroke() }
  shortcut = @listener.press(event, commands) else return
  match shortcut {
    :play => controls.play_or_pause()
    :skip => show.skip()
    :nose => senses.toggle_nose_view()
    :undo => workshop.step_back()
    :redo => workshop.step_forward()
  }
}
