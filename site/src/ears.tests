// A speaker for page tests, and ways to make out what it was given.
import ./speaker { Speaker }

pub data Ears { is_deaf: Bool = false }

pub Ears is Speaker {
  fn wake(self) -> Speaker.wake {
    if @is_deaf { :unavailable } else { :ready }
  }

  fn queue(self, _second: Int, _samples: [F32]) {}
  fn hush(self) {}
}

// Each sound that has been played so far.
pub fn sounds() -> List<List<F32>> {
  var heard = List<List<F32>>()
  for call in Speaker.queue.calls {
    if call.args.second == 0 { heard.push([]) }
    heard[heard.size - 1].extend(call.args.samples)
  }

  heard
}
