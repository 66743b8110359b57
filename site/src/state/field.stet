// The browser's undo replays a field's edits on whatever text the field has by then. So a dates'
// field that has been edited gives way to a new one, with the next number, when another list shows.
import ./source

pub var number = 0

// The text that this field's latest edit left.
var edited: Text? = none

pub fn note_edit(typed: Str) { @edited = typed }

pub fn retire() {
  if @edited is not none { @number += 1 }
  @edited = none
}

// Another tab can change the text too.
task follow_text {
  restart on source.text

  if @edited != source.text { retire() }
}
