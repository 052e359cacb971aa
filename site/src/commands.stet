// The keyboard's shortcuts, which are also what the guide lists.
import widgets/shortcuts { Command, Keys }
import ./asking { Question }
import ./game { Mark }
import ./play

pub type Action = pick(Mark) | tear | ask(Question) | undo | redo

const pencil_keys: List<Keys> = ["1", "2", "3", "4"]

pub live commands: List<Command<Action>> = pencil_commands() + [
  Command { id: Action.pick(:dot), label: "Dot for a bare square", keys: "0" },
  Command { id: Action.tear, label: "Tear a window", keys: "t" },
  Command { id: Action.ask(:what_is_forced), label: "What's forced?", keys: "f" },
  Command { id: Action.ask(:what_is_likely), label: "What's likely?", keys: "l" },
  Command { id: Action.undo, label: "Undo", keys: "mod+z" },
  Command { id: Action.redo, label: "Redo", keys: "mod+shift+z" },
]

fn pencil_commands() -> List<Command<Action>> {
  skeins = play.evidence.skeins
  List.filled_by(min(skeins.size, pencil_keys.size), i => Command {
    id: Action.pick(:cross(skeins[i].floss)),
    label: "Pencil for {skeins[i].floss.label}",
    keys: pencil_keys[i],
  })
}

var listener = shortcuts.Listener()

pub fn hear(event: KeyEvent) {
  if play.game.is_turned { return }
  if event.key == "Escape" { play.put_tear_down() }
  chosen = @listener.press(event, @commands) else return
  match chosen {
    :pick(mark) => play.choose_pencil(mark)
    :tear => play.toggle_tearing()
    :ask(question) => asking.ask(question)
    :undo => play.undo_stroke()
    :redo => play.redo_stroke()
  }
}
