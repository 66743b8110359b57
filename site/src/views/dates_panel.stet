// Where the listener gives their dates, and sees how they were read.
import browser
import uploads
import extra/code_view { CodeField, Mark }
import ../dates/reading { Pick, Problem, Reading }
import ../dates/written { Order }
import ../state/field
import ../state/opening
import ../state/source
import ../state/switching
import ./earlier_lists { EarlierLists }

const placeholder =
  "Paste or type dates, such as\n\n2026-03-04\n9 March 2026  Emma\nMar 21, 2026 at 6pm\n4/12/2026"

// The drop zone takes any paste that has a file, but a spreadsheet copies a picture of its cells
// beside their text. So the zone only gets a paste that has no text, or has another kind of file.
fn paste(event: TextEvent) {
  has_only_pictures = event.files.all(file => Files.content_type(file).starts_with("image/"))
  if event.text.is_blank() or not has_only_pictures { return }
  event.stop_propagation()

  // A list that's pasted over an example takes its place, and isn't mixed into it.
  if source.example is none and event.in_text_field { return }
  event.prevent_default()
  switching.replace_text(event.text)
}

pub view DatesPanel() {
  var is_in_field = false

  <section class="panel" aria-label="Dates to listen to">
    <p class="about">
      {source.example?.about else "They're kept in this browser, and sent nowhere."}
    </p>
    <uploads.DropZone on.files={opening.open_files(value)}>
      <div class="stack" on.paste={paste(event)}>
        <DatesField key={field.number} has_focus={edit @is_in_field}/>
        <div class="row">
          <strong class="tally">
            if not source.stretch.is_whole() { "{source.count_in_stretch.with_commas()} of " }
            {source.found.events.size.with_noun("event", "events")}
          </strong>
          <uploads.FileButton
            class="ghost small end"
            accept=".txt,.csv,.tsv,.log,text/*"
            on.files={opening.open_files(value)}
          >
            "Open a file"
          </uploads.FileButton>
          if source.example is none {
            <button
              class="ghost small"
              disabled={source.text.is_empty()}
              on.click={switching.clear()}
            >
              "Clear"
            </button>
          }
        </div>
      </div>
    </uploads.DropZone>
    if not source.found.problems.is_empty() { <Problems problems={source.found.problems}/> }
    <Doubts found={source.found}/>
    <EarlierLists/>
  </section>
}

// A code field takes Tab to indent, which would edit the dates of someone who's only passing by.
fn let_tab_pass(wrapper: HTMLElement) {
  wrapper.on_keydown(press => if press.key == "Tab" { press.stop_propagation() }, capture: true)
}

// The lines are numbered, and those that need checking are marked. A field takes over the focus
// from the one that it replaces, even while another window is in front.
view DatesField(edit has_focus: Bool) {
  var draft = source.text
  live lines = source.text.lines()
  live marks = source.found.problems.map(problem => {
    Mark { line: problem.line_number, start: 0, end: @lines[problem.line_number - 1].size }
  })

  task follow_source {
    restart on source.text

    @draft = source.text
  }

  <div class="field" class.own={source.example is none} on.mount={let_tab_pass(element)}>
    <CodeField
      id="dates"
      aria-label="Dates"
      placeholder={placeholder}
      value={edit @draft}
      marks={@marks}
      autofocus={@has_focus}
      on.input={switching.edit_text(@draft)}
      on.focus={@has_focus = true}
      on.blur={@has_focus = document.active_element?.id == "dates"}
    />
  </div>
}

// The guesses that reading had to make, which the listener can overrule.
view Doubts(found: Reading) {
  if found.order is some(order) {
    <label>
      "3/4/2026 means"
      <select value={order} on.change={source.set_order(value)}>
        <option value={Order.day_first.name}>"3 April"</option>
        <option value={Order.month_first.name}>"March 4"</option>
      </select>
    </label>
  }
  if found.has_crowded_lines {
    <label>
      "On a line with several dates, count"
      <select value={source.pick} on.change={source.set_pick(value)}>
        for pick in Pick.all { <option value={pick.name}>{pick.label}</option> }
      </select>
    </label>
  }
  if found.has_only_years {
    <p class="about">"Only years were found, so each counts as 1 January."</p>
  }
}

const most_problems_shown = 5

view Problems(problems: List<Problem>) {
  <div class="problems">
    <strong>"Check {problems.size.with_noun("line", "lines")}"</strong>
    <ul>
      for problem in problems[..min(problems.size, most_problems_shown)] {
        <li>"Line {problem.line_number} {problem.fault.explanation}: " <q>{problem.line}</q></li>
      }
      if problems.size > most_problems_shown {
        <li>"And {(problems.size - most_problems_shown).with_commas()} more."</li>
      }
    </ul>
  </div>
}
