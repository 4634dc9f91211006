// The keyboard's commands.
import widgets/shortcuts { Command }
import ./controls

pub type Action = wait | rewind | start_over | run | sugar(letter: u8)

pub const clock_commands: List<Command<Action>> = [
  Command { id: :wait, label: "Wait a tick", keys: "right" },
  Command { id: :rewind, label: "Rewind a tick", keys: "left" },
  Command { id: :run, label: "Run or stop the clock", keys: "up" },
  Command { id: :start_over, label: "Back to the start", keys: "home" },
]

const letter_commands: List<Command<Action>> = "ABCDEFGHIJKLMNOPQRSTUVWXYZ".bytes.flat_map(
  letter => {
    name = "{Char(letter)}".lower_ascii()
    [name, "shift+{name}"].map(keys => Command {
      id: Action.sugar(letter),
      label: "Pin {name}",
      keys,
    })
  }
)

var listener = shortcuts.Listener()

pub fn press(event: KeyEvent) {
  chosen = @listener.press(event, clock_commands + letter_commands) else return
  match chosen {
    :wait => controls.wait()
    :rewind => controls.rewind()
    :start_over => controls.start_over()
    :run => if not event.repeat { controls.run_or_stop() }
    :sugar(letter) => if not event.repeat { controls.write_letter(letter) }
  }
}
