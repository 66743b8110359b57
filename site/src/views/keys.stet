// The keyboard's shortcuts, for comparing stairways with one's eyes shut.
import widgets/shortcuts { Command }
import ../rules/comparison { Kind }
import ../state/player

type Move = clap | clap_at(Kind) | hear_all | reshuffle | stop

const commands: List<Command<Move>> = [
  Command { id: :clap, label: "Clap", keys: "c" },
  Command { id: :clap_at(:yours), label: "Hear it as it happened", keys: "1" },
  Command { id: :clap_at(:evened), label: "Hear it evened", keys: "2" },
  Command { id: :clap_at(:shuffled), label: "Hear it shuffled", keys: "3" },
  Command { id: :hear_all, label: "Hear each in turn", keys: "a" },
  Command { id: :reshuffle, label: "Hear a new shuffle", keys: "s" },
  Command { id: :stop, label: "Stop the sound", keys: "escape" },
]

var listener = shortcuts.Listener()

pub fn press(event: KeyEvent) {
  if event.repeat { return }
  move = @listener.press(event, commands) else return
  match move {
    :clap => player.clap()
    :clap_at(kind) => player.clap_at(kind)
    :hear_all => player.clap_at_each()
    :reshuffle => player.clap_at_new_shuffle()
    :stop => player.stop()
  }
}

pub view KeySheet() {
  <shortcuts.Sheet commands={commands}/>
}
