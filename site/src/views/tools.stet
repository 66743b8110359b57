// The other things to do with a stairway.
import icons { Icon }
import ../rules/hall { Hall }
import ../state/player
import ../state/source
import ./blind_test { BlindTest }

pub view Tools(hall: Hall) {
  var is_testing = false

  fn show_test(is_shown: Bool) {
    player.stop()
    @is_testing = is_shown
  }

  <div class="row tools">
    <button on.click={player.clap_at_each()}>
      <Icon name={icons.list_music}/>"Hear all three"
    </button>
    <button on.click={player.clap_at_new_shuffle()}>
      <Icon name={icons.shuffle}/>"Shuffle again"
    </button>
    <button on.click={show_test(true)}><Icon name={icons.ear}/>"Test your ears"</button>
  </div>
  if @is_testing {
    <BlindTest key={source.text} comparison={hall.comparison} on.close={show_test(false)}/>
  }
}
