// A place in a line of text. A method that doesn't find what it's after leaves the place as it was.

pub data Scanner { text: Str, at: Int = 0 }

pub data Number { value: Int, digits: Int }

const digits = ascii_set_where(c => c is '0'..='9')
const letters = ascii_set_where(c => c is 'a'..='z' | 'A'..='Z')

// Nothing in a date is longer than a Unix time in milliseconds.
const most_digits = 13

pub fn Scanner.is_done(self) -> Bool { @at >= @text.size }

pub fn Scanner.is_at_letter(self) -> Bool { @text.bytes.get(@at) is some(it) and letters.has(it) }

pub fn Scanner.number(edit self) -> Number? {
  end = @text.bytes.skip(@at, digits)
  if end - @at > most_digits { return none }
  found = Number { value: try @text.bytes[@at..end].parse_digits(10), digits: end - @at }
  @at = end
  found
}

// Reads a number that has from `fewest` to `most` digits.
pub fn Scanner.sized_number(edit self, fewest: Int, most: Int) -> Int? {
  if not (fewest <= @text.bytes.skip(@at, digits) - @at <= most) { return none }
  @number()?.value
}

// Reads a whole word that's one of these, in any case, and gives its place among them.
pub fn Scanner.word_among(edit self, words: [Str]) -> Int? {
  end = @text.bytes.skip(@at, letters)
  place = try words.find_where(word => @text.bytes[@at..end].equals_no_case_ascii(word))
  @at = end
  place
}

pub fn Scanner.word(edit self, words: [Str]) -> ignorable Bool { @word_among(words) is not none }

// Reads one character that's among `marks`.
pub fn Scanner.mark(edit self, marks: Str) -> ignorable u8? {
  found = try @text.bytes.get(@at)
  if not marks.bytes.has(found) { return none }
  @at += 1
  found
}

// Reads one of these, which unlike a mark may be more than a byte.
pub fn Scanner.symbol(edit self, symbols: [Str]) -> Bool {
  found = symbols.first_where(it => @text.bytes[@at..].starts_with(it)) else return false
  @at += found.size
  true
}

pub fn Scanner.skip(edit self, marks: Str) {
  while @mark(marks) is not none {}
}

// Passes over a whole number, a whole word, or else one byte.
pub fn Scanner.pass(edit self) {
  @at = max(@at + 1, max(@text.bytes.skip(@at, digits), @text.bytes.skip(@at, letters)))
}

// Whether a number goes on here, as the 2020 of 2020-03 does.
pub fn Scanner.is_joined_ahead(self) -> Bool {
  @text.bytes[@at..] is ['-' | '/' | '.' | ':', '0'..='9', ..]
}

pub fn Scanner.is_joined_behind(self) -> Bool {
  @text.bytes[..@at] is [.., '0'..='9', '-' | '/' | '.' | ':']
}
