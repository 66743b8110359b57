// The way out to the listener's ears. It's a port so that tests can listen in.
import browser
import ./rules/scale { sample_rate }

pub port Speaker {
  // Gets ready for a new sound.
  wake() within 3s -> ready | unavailable

  // Takes a sound one second at a time, in order. Second 0 starts at once, and one that comes
  // too late puts off the rest.
  queue(second: Int, samples: [F32])
  hush()
}

pub data BrowserSpeaker {}

var audio: AudioContext? = none

// The current sound passes through this, so that it can all be cut off at once.
var outlet: GainNode? = none

// When the current sound began, on the audio's own clock, plus any time that it was put off by.
var start = 0.0

// The audio thread needs a little notice, or it would miss the clap's attack.
const notice_samples = 2048.0

pub BrowserSpeaker is Speaker {
  fn wake(self) -> Speaker.wake {
    if await wake_audio() { :ready } else { :unavailable }
  }

  fn queue(self, second: Int, samples: [F32]) { schedule(second, samples) }
  fn hush(self) { close_outlet() }
}

// A browser allows sound only after a click or a key press, so this waits for the first clap.
fn wake_audio() -> Bool {
  if @audio is none and window.supports("AudioContext") {
    @audio = AudioContext(sample_rate: sample_rate) catch _ { return false }
  }

  context = @audio else return false
  await context.resume() catch _ { return false }
  true
}

fn schedule(second: Int, samples: [F32]) {
  context = @audio else return
  if second == 0 { open_outlet(context) }
  target = @outlet else return
  buffer = AudioBuffer(length: samples.size, sample_rate: sample_rate)
  buffer.copy_to_channel(samples, 0)
  player = AudioBufferSourceNode(context, buffer: buffer)
  player.connect(target)

  // Web Audio would start every overdue second at once, on top of each other.
  @start = max(@start, soonest_start(context) - F64(second))
  player.start(@start + F64(second))
}

// Starting on a whole sample lets each second join the next without a click.
fn soonest_start(context: AudioContext) -> F64 {
  rate = F64(sample_rate)
  ((context.current_time * rate).ceil() + notice_samples) / rate
}

fn open_outlet(context: AudioContext) {
  @start = soonest_start(context)
  fresh = GainNode(context)
  fresh.connect(context.destination)
  @outlet = fresh
}

fn close_outlet() {
  if @outlet.take() is some(node) { node.disconnect() }
}
