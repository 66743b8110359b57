// Does things to one's lists at random, in two tabs, and compares what the page shows after each
// with a plain model of the rules.
import random
import test_tabs { BrowserTab, css, open_tab }
import ./app
import ./dates/reading { Pick }
import ./dates/unit { Unit }
import ./speaker { Speaker }
import ./support/ears { Ears }
import ./support/tabs { choose_day, earlier_lists, paste_outside, tally }

with test_tabs, Speaker = Ears {}

// With so few lists, the same one is often given again.
type Year = Int where 2021 <= it <= 2027
type Row = Int where 0 <= it < 5

type Step =
  | paste(Year)
  | paste_and_undo(Year)
  | drop(Year)
  | edit_example(Year)
  | empty_example
  | edit_own(Year)
  | choose(Pick)
  | count_by(Unit)
  | start_in_spring(Year)
  | clear
  | bring_back(Row)
  | forget(Row)
  | reload

// It has two dates, so its count of events shows which of them were picked.
fn line_of(year: Year) -> Text { "{year}-01-01, {year}-06-01" }

data Dates { text: Text = "", pick: Pick = :all_dates, unit: Unit = :second, from: Text = "" }

fn Dates.tally(self) -> Text {
  if @text == "" { "0 events" } else if @pick is :all_dates { "2 events" } else { "1 event" }
}

fn Dates.stretch_tally(self) -> Text {
  if @from == "" { return @tally() }
  (first, last) = @text.cut_text(", ")
  has_first = @pick is not :last_date and first >= @from
  has_last = @pick is not :first_date and (last else "") >= @from
  "{Int(has_first) + Int(has_last)} of {@tally()}"
}

data Model { own: Dates = Dates {}, earlier: List<Dates> = [] }

// Returns whether a list was kept.
fn Model.replace_own(edit self, fresh: Dates) -> ignorable Bool {
  replaced = replace(edit @own, fresh)
  if replaced.text == "" or replaced == fresh { return false }
  @earlier = [replaced] + @earlier.filter(it => it.text != replaced.text)
  @earlier.truncate(5)
  true
}

fn Model.bring_back(edit self, row: Int) {
  wanted = @earlier.remove(row)
  @replace_own(wanted)
}

fn button(row: Row, place: Int) -> Text {
  css(".earlier li:nth-child({row + 1}) button:nth-of-type({place})")
}

fn take_step(step: Step, tab: BrowserTab, edit model: Model) {
  match step {
    :paste(year) | :paste_and_undo(year) => {
      paste_outside(tab, line_of(year))
      if model.replace_own(Dates { text: line_of(year) }) and step is :paste_and_undo(_) {
        tab.press("f8")
        tab.press("enter")
        model.bring_back(0)
      }
    }
    :drop(year) => {
      tab.add_file("{year}.csv", "text/csv", line_of(year).bytes)
      tab.drop_files("Dates", ["{year}.csv"])
      model.replace_own(Dates { text: line_of(year) })
    }
    :edit_example(year) => {
      tab.click("A resolution")
      tab.paste("Dates", line_of(year))
      model.replace_own(Dates { text: line_of(year) })
    }
    :empty_example => {
      tab.click("A resolution")
      tab.type("Dates", "")
      model.replace_own(Dates {})
    }
    :edit_own(year) => {
      tab.type("Dates", line_of(year))
      model.own.text = line_of(year)
    }
    :choose(pick) if model.own.text != "" => {
      tab.type("On a line with several dates, count", pick.label)
      model.own.pick = pick
    }
    :count_by(unit) => {
      tab.type("Count by", unit.name)
      model.own.unit = unit
    }
    :start_in_spring(year) => {
      model.own.from = "{year}-04-01"
      choose_day(tab, "From", model.own.from)
    }
    :clear if model.own.text != "" => {
      tab.press_in("Clear", "enter")
      model.own = Dates {}
    }
    :bring_back(row) if row < model.earlier.size => {
      tab.press_in(button(row, 1), "enter")
      model.bring_back(row)
    }
    :forget(row) if row < model.earlier.size => {
      tab.press_in(button(row, 2), "enter")
      _ = model.earlier.remove(row)
    }
    :choose(_) | :clear | :bring_back(_) | :forget(_) => {}
    :reload => {
      tab.reload()
      tab.click("Your own dates")
    }
  }
}

// Each session opens two tabs in Chromium, which is slow, so there are a few long ones.
fn session(seed: Int) -> List<(Bool, Step)> {
  var dice = random.new(seed)
  List.filled_by(42, _ => {
    (year, row) = (2021 + dice.below(7), dice.below(5))
    steps: List<Step> = [
      :paste(year), :paste_and_undo(year), :drop(year), :edit_example(year), :empty_example,
      :edit_own(year), :choose(Pick.all[row % 3]), :clear, :bring_back(row), :forget(row), :reload,
      :count_by(Unit.all[year % 6]), :start_in_spring(year),
    ]
    (dice.below(2) == 0, steps[dice.below(steps.size)])
  })
}

test "whatever is done in either tab, each list that's replaced is kept as the rules say" {
  set_time_limit(4m)
  steps = session(each(0..6))
  (first, second) = (open_tab("/"), open_tab("/"))
  second.click("Your own dates")
  var model = Model {}
  for year in 2021..=2025 { take_step(:paste(year), first, edit model) }

  for (is_first, step) in steps {
    take_step(step, if is_first { first } else { second }, edit model)
    for tab in [first, second] {
      expect tab.value("Dates") == model.own.text
      expect tally(tab) == model.own.stretch_tally()
      expect tab.value("Count by") == model.own.unit.name
      expect earlier_lists(tab) == model.earlier.map(it => "{it.text} {it.tally()}")
    }
  }

  // The browser holds nothing of a list that was cleared, forgotten or pushed out.
  stored = first.stored_keys(:local).filter_map(key => first.stored(:local, key)).join(" ")
  for year in 2021..=2027 {
    is_held = (model.earlier + [model.own]).any(it => it.text == line_of(year))
    expect stored.contains(line_of(year)) == is_held
  }
}
