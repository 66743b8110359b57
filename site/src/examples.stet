// Lists to listen to before pasting one's own, with something of each character among them.

pub table Example | label: Str         | about: Str {
  books           | "Books finished"   | "An invented reader catches the bug."
  moons           | "Full moons"       | "Ten years of full moons, calculated in UTC."
  letters         | "Letters received" | "An invented sailor posts them at each port."
  runs            | "A resolution"     | "An invented runner starts on New Year's Day."
  swims           | "Swims"            | "An invented swimmer goes on Mondays, Tuesdays and Fridays."
  states          | "US states"        | "The day that each of the fifty joined the Union."
}

const books: Str = embed "examples/books.txt"
const moons: Str = embed "examples/moons.txt"
const letters: Str = embed "examples/letters.txt"
const runs: Str = embed "examples/runs.txt"
const swims: Str = embed "examples/swims.txt"
const states: Str = embed "examples/states.txt"

pub table text_of(example: Example) -> Str {
  :books   => books
  :moons   => moons
  :letters => letters
  :runs    => runs
  :swims   => swims
  :states  => states
}
