// The choice between the examples and the listener's own dates.
import icons { Icon }
import ../examples { Example }
import ../state/echoes
import ../state/player
import ../state/source
import ../state/switching

fn try_example(example: Example) {
  switching.show(example)
  echoes.start_over()
  player.clap()
}

fn show_own_list() {
  switching.show(none)
  Window.focus("dates")
}

pub view Lists() {
  <div class="lists" role="group" aria-label="Lists of dates">
    <button class="own" aria-pressed={source.example is none} on.click={show_own_list()}>
      <Icon name={icons.clipboard_paste}/>"Your own dates"
    </button>
    for example in Example.all {
      <button aria-pressed={source.example == example} on.click={try_example(example)}>
        {example.label}
      </button>
    }
  </div>
}
