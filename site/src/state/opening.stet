// Opens the files that the listener drops or chooses.
import browser
import widgets/toasts
import ./switching

// This leaves room for a long row of a spreadsheet beside each of the most events.
const most_bytes = 4_000_000

// Joins the files into one list, or else changes nothing.
pub action open_files(files: List<File>) {
  restart if running

  if files.is_empty() { return }
  if files.sum(file => Files.size(file)) > most_bytes {
    fault = if files is [file] {
      "{Files.name(file)} is too large"
    } else {
      "These {files.size} files are too large together"
    }

    return toasts.show("{fault}. The most is 4 MB.", kind: :error)
  }

  var joined = ""
  for file in files {
    contents = await Files.read_text(file)
      else return toasts.show("{Files.name(file)} isn't a text file in UTF-8.", kind: :error)

    is_at_line_start = joined.bytes is [] | [.., '\n' | '\r']
    if not is_at_line_start { joined.add("\n") }

    joined.add(contents)
  }

  switching.replace_text(joined)
}
