// Plays one sound at a time.
import ../picture/wave { fade_seconds }
import ../rules/comparison { Comparison, Kind }
import ../rules/scale { sample_rate }
import ../rules/sound { Sound }
import ../speaker { Speaker }
import ./echoes

pub var is_mute = false
pub live is_playing = play.running

// When the latest sound began, plus any time that it was put off by, and how long it is. This
// outlasts it while the picture fades.
data Timing { start: MonotonicTime, seconds: F64 }

var timing: Timing? = none
var frame_time = Clock.monotonic()

// The seconds since the clap, as of this frame.
pub live elapsed = @timing.map(it => max(F64((@frame_time - it.start).ms()) / 1000.0, 0.0))

task follow_frames {
  run while @timing is not none

  while (@elapsed else 0.0) < (@timing?.seconds else 0.0) + fade_seconds {
    _ = await Window.next_frame()
    @frame_time = Clock.monotonic()
  }

  @timing = none
}

// The stairways that the latest clap was aimed at.
var aimed_at: Comparison? = none

// An echo can be long, and mustn't go on under a picture of other stairs.
task stop_when_rebuilt {
  run while @is_playing and @aimed_at != echoes.built?.comparison

  stop()
}

pub fn clap() { clap_at(echoes.facing) }

pub fn clap_at(kind: Kind) { play([:at(kind)]) }

pub fn clap_at_each() { play(Kind.all.map(kind => :at(kind))) }

// Plays a sound that isn't the picture's.
pub fn clap_unseen(sound: Sound) { play([:unseen(sound)]) }

pub fn clap_at_new_shuffle() {
  echoes.reshuffle()
  clap_at(:shuffled)
}

pub fn stop() {
  play.stop()
  Speaker.hush()
  @timing = none
}

// The quiet between one stairway's last echo and the clap at the next.
const rest = 700ms

type Turn = at(Kind) | unseen(Sound)

action play(turns: List<Turn>) {
  restart if running

  hall = echoes.built else return
  @aimed_at = hall.comparison
  for i, turn in turns {
    if i > 0 { await sleep(rest) }
    match turn {
      :at(kind) => {
        echoes.face(kind)
        await perform(hall.sound(kind), is_shown: true)
      }
      :unseen(sound) => await perform(sound, is_shown: false)
    }
  }
}

// A hidden tab's timers can be a second late, so the speaker is kept further ahead than that.
const lead = 2s

fn perform(sound: Sound, is_shown: Bool) {
  // The speaker gets the sound's own seconds, each once and in order, once it has been hushed.
  claim before Speaker.queue(second, samples) {
    Speaker.hush called and second == Speaker.queue.calls.size and sound.has_second(second, samples)
  }

  // It isn't hushed again partway, which would silence the rest.
  claim Speaker.hush.calls.size <= 1

  // Unless it's stopped, the speaker is tried, and one that works gets all of them.
  claim if succeeds { Speaker.wake called }
  claim if succeeds and Speaker.wake returned :ready {
    Speaker.queue.calls.size * sample_rate >= sound.end()
  }

  Speaker.hush()
  is_ready = await Speaker.wake() is :ready
  @is_mute = not is_ready
  var start = Clock.monotonic()
  for second in 0..sound.length().ceil_div(sample_rate) {
    invariant Speaker.queue.calls.size == if is_ready { second } else { 0 }

    await sleep_until(start + 1s * second - lead)

    // If the page stalls for longer than the lead, the speaker puts off the rest, and so does this.
    start = max(start, Clock.monotonic() - 1s * second)
    if is_shown { @timing = Timing { start, seconds: sound.seconds() } }
    if is_ready { Speaker.queue(second, sound.second(second)) }
  }

  await sleep_until(start + Duration.from_ms(sound.length() / (sample_rate / 1000)))
}

fn sleep_until(time: MonotonicTime) {
  left = time - Clock.monotonic()
  if left > 0s { await sleep(left) }
}
