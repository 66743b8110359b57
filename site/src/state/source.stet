// The text that's being listened to, and the events that are read from it.
import ../dates/reading { Choices, read_text }
import ../examples { Example }

pub var example = Example.books

pub live text: Text = examples.text_of(@example)
pub live found = read_text(@text, Choices {})

pub fn show_example(chosen: Example) { @example = chosen }
