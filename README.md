# Clap at Your Data

This page lets you hear whether something happens steadily, more and more often, or in bursts. Paste
the dates of anything that keeps happening, and it builds a stone stairway with a step for each. Clap,
and every step echoes. A habit comes back as a tone, a quickening as a chirp, and bursts as a rattle.
The sound is all synthesized in the page, and your dates stay in your browser.

## Run it and hear a list

The page is written in Stet, whose pages are experimental, and it has only been tried in Chromium. You
need Stet, and Node 22.15 or later. Run this in the project's folder, and open http://127.0.0.1:8080.

    stet run --watch

The page opens on an example. Copy these six Thursdays, and paste them anywhere on it.

```
2026-01-01
2026-01-08
2026-01-15
2026-01-22
2026-01-29
2026-02-05
```

It counts "6 events", and says "A steady tone" and "One comes about every 7 days, which rings at
110 Hz." Press **Clap**, and you hear your clap and then a short, low note, which is the six echoes.

For a longer sound, pick an example such as "Books finished", and then try these:

- Point at a step, or use the arrow keys, to see which event it is. Each star is the pitch of the gap
  below it.
- Compare your stairway with the *evened* one, which has equal gaps, and the *shuffled* one, which has
  the same gaps in another order.
- Move the slider to set the pitch of all three, or give "Make it last" a number of seconds.
- Count by a coarser unit, or use From and To to hear just a stretch of the list.
- Test your ears by picking the real stairway from two shuffles, or save the sound as a WAV.

## What's proved, and what's only tested

    stet prove             # proves the claims
    stet test --scripts    # runs the tests, and the scripts in site/test, which need Chromium

The proofs start from the events that were read, so a misread date still gives a wrong stairway.
Reading the dates, and joining the controls to these rules, are only tested. Nor do the proofs say
that the page never stops with an error.

These are proved for every input, and what's said of a stairway holds at any unit and stretch:

- **Every event in the stretch is one step and one echo, and no other is any.** A stairway is built
  whenever the stretch has from 1 to 10,000 events. Each step is at the start of its event's unit, and
  those that land together are in order of time. Its echo's delay is in proportion to its distance
  from the first, rounded down to an eighth of a sample.
- **Whole and by the second, nothing moves.** Each event is at its exact distance from the first.
- **Echoes add together.** A sound is your clap and, from 0.4 seconds on, the sum of one equally strong
  echo for each step, however far off it is. It lasts until its last echo is over.
- **Nothing clips.** No sample goes past 0.901 of what a speaker takes. If echoes pile up, they're all
  turned down just enough to fit the highest peak in the compared sounds. None is turned down to zero,
  but a lone echo beside a pile of hundreds can be too faint to hear.
- **A shuffle keeps every gap, and the span.** It's in a new order unless all the gaps are equal,
  because it's drawn again until it is.
- **Evening keeps the span and the number of steps.** Each step is within a millisecond of its even
  place.
- **The typical gap is in hearing range.** It's a median of your gaps that aren't zero. At any scale,
  its two echoes are from 1/20,000 to 1/20 of a second apart, in your stairway and the shuffled one.
  That doesn't promise a tone that you can hear, as the [limits](#limits) explain.
- **The three stairways share one scale and one volume,** and their echoes start and end together. One
  whose echoes pile up more can still sound louder.
- **A length gets the nearest whole hertz,** halves up, from 20 to 19,200 Hz. Unless it needs a pitch
  beyond those, all three stairways last that long, give or take 2.5% and an eighth of a sample. The
  higher the pitch, the smaller that share.
- **The note that's found for a pitch is the nearest in hertz,** or the lower of two. The notes' own
  pitches and names are only tested.
- **"Hear the latest" keeps as much as fits.** Of the days that have events, it finds the earliest that
  leaves at most 10,000, if there is one.
- **The unit that's offered is the finest that helps.** There's an offer whenever the echo is long and
  some unit helps, and at no other time. What counts as long, and as helping, is only tested.
- **The blind test has one right door,** and can be played whenever the gaps differ. The other two have
  the same gaps in a different order, and may be alike. All three share one scale, clap, volume and
  length.
- **A rattle counts just its long silences,** which are the gaps of at least four typical ones, and gives
  their share of the span, rounded down. Which lists are rattles, and the sentence that gives those
  figures, are only tested.
- **The player sends each second of a sound once, in order,** and hushes the speaker first. It sends
  them all unless it's stopped or the browser has no sound, and nothing else on the page sends any.
  This one relies on Stet's model of a page, which is experimental.
- **Making room for an earlier list pushes out no other,** unless that has the same text, or is the
  oldest of five. Each text is listed once, newest first.

One thing is checked at run time. When the page makes its clap, it checks that the clap is no longer
or louder than those proofs suppose.

Everything else is only tested:

- **Reading dates** is tested on generated lists, which mix forms, spaces, times, ranges and zones, and
  have numbers, folders, hashes and UUIDs beside their dates. Those tests also check that each line
  which gave no date is reported. A script opens a thousand rows with real hashes.
- **Units and stretches** are compared with the same lines cut down by hand. Page tests check that
  they're the ones chosen, stay with their list and leave its text alone. A script types days and
  lengths with Chromium's own keys, and times changes to a 4 MB list.
- **Each control's sound** is found in the samples that page tests give to a fake speaker, and compared
  with the scale and the figures that are shown, and with the saved WAV.
- **The sound itself** is measured. The clap isn't silent, even steps ring at the stated pitch and at a
  known loudness, quickening ones rise, and steady echoes swing about zero to 1% of full scale.
- **Playing** is tested by a script that records what Chromium's Web Audio renders, through stops,
  second claps and stalls, and compares every sample with the saved WAV. No test hears a real speaker.
- **Keeping lists** is tested by random sessions in two tabs, which are compared with a model, and by a
  script that fills Chromium's own storage with 4 MB lists.
- **Pasting, opening files and undo** have page tests or scripts, which use Chromium's own clipboard,
  and try its undo after each way of coming to another list.
- **The names of the sounds,** the randomness of shuffles and that drawing one ends, the blind test's
  odds of luck, and every other figure, drawing and control have ordinary tests. One miss is tried at
  every place in steady lists of up to 35 dates.

## The rules in detail

These add to the proved rules above. The [limits](#limits) list where the page falls short of them.

### Giving a list

- You can type dates into the field, paste them anywhere, or open text files with the button or by
  dropping them on the dates' panel.
- Several files are joined into one list, in the order given. Each starts on a new line, and no
  duplicates are removed. They're opened all together or not at all, so if they're over 4 MB in all, or
  one isn't valid UTF-8, the page says so and changes nothing.
- Undo and redo in the field only take back or repeat edits to the list that's showing. Once another
  list has been shown, or another tab has changed yours, they can't reach the earlier edits.
- Among the examples, the full moons were calculated, the states' dates are historical, and the others
  are invented.

### Reading dates

Each date is one event, and the rest of its line is kept as a note. A line that gives no date, or has
one that doesn't exist, is listed as a line to check. A form that isn't given here isn't understood, and
most of those give no warning, so point at a step to see how it was read.

#### Dates

- A date can be written as `2026-03-04`, `4 March 2026`, `Mar 4, 2026`, `3/4/26` or `March 2026`.
  `4. 3. 2021` is read as `4.3.2021` is, and `2021-Mar-04` or `2021/March/4` as `2021-03-04` is. Month
  names are English, and two-digit years run from 1969 to 2068.
- A year alone counts only in a list that has no fuller dates. A month or a year counts from its first
  day.
- A Unix time of 10 or 13 digits is read if it's alone on its line, and is in UTC.
- Whether `3/4/2026` is in March or April is settled by the list's other dates, or else by the browser's
  language. Every date on a line counts. The page has a choice for each of these.
- A no-break, narrow no-break or thin space (U+00A0, U+202F or U+2009) is read as a plain space,
  anywhere in a line. The text in the field stays as it was given.

#### Times and zones

A date that has a day may have a time, which is read to the second. A time with no zone is taken as
it's written, so every day has 24 hours.

| Form | Examples |
|-|-|
| A time after the date, which may have "at" or a `T` before it | `Mar 4, 2026 at 6pm`, `2026-03-04 - 18:30`, `2026-03-04T18:30:00.250` |
| A time before the date | `6:30 PM, 4 March 2026`, `18:30 on Wednesday 2026-03-04` |
| A time between the day and the year | `Mar 4 18:30:00 2026`, `Mar 4 18:30:00 EST 2026` |
| A zone after seconds, in a `T` timestamp, or after a year that follows the time | `Z`, `UTC`, `-0800`, `+05:30`, `+02`, `GMT+0100` |
| A zone after any time but a file's, past one space | `-0800`, `UTC+05:30`, `GMT+2` |

- Apart from a file's, a time needs a colon, or am or pm as in `6.30 pm`. `a.m.` and `p.m.` mean the
  same as those, in either case and with or without the last dot.
- Spaces, tabs, a weekday, "on" and any of `,;:|_-–—·⋅@"()[]` may come between a date and the time
  before or after it, and "from" between a date and the time after it.
- A time before a date has to start the line, or follow a space, a tab or one of `,;|(["`.
- A date with a time on both sides takes the one after it, if only spaces, commas, tabs, "at", "from",
  `⋅` or a `T` come between, and otherwise the one before. Apart from that, a time between two dates
  goes with the first.

#### Ranges

Two times joined by a hyphen, an en dash or "to", with or without spaces, are a range, as in
`10am - 11am, 4 March 2026`. It may stand wherever a time may, and the event is at its start.

- If only the end has am or pm, a start with an hour from 1 to 12 takes the same, unless that puts it
  later than the end, and then it takes the other. Such a start may be a bare hour, or have a dot as
  in `6.30-7.30 pm`. So `6-7pm` is at 18:00, `9 to 5 pm` at 09:00 and `11:30 to 12:30 am` at 23:30.
  `8-9pm` is at 20:00, so write `8am` for a day of thirteen hours.
- A zone after the end counts for a start that has none, as in `18:30-19:30 +0200`.
- Whatever can be read as part of a date, as a zone or as a file's time is read as that, as in
  `3/4/26 - 7pm` and `18:30:00-05:00`. So `06:30:00-07:30 pm` has a zone, unless there's a space after
  its hyphen.
- A time that goes with another date ends no range, so `2026-03-04 6:30 - 7:30 pm 2026-03-05` is at
  06:30 on one day and 19:30 on the next.

#### A file's time

A file's name has no colons, as in `Screenshot 2026-03-04 at 14.05.09.png` or `2026-03-04T18-30-00`, so
its time can look like a short date. Three numbers are the time of the date before them when all of
these hold, and are otherwise a date if they look like one:

- That date has a day and a four-digit year, and no time yet.
- Only spaces, one underscore, one `T`, or the word "at" with any spaces around it come between.
- They're joined by two dots or by two hyphens. The first has one or two digits, and the others
  exactly two.
- They make a time that exists, as hours, minutes and seconds.

Such a time may have am or pm after it, and takes no zone. It's never also a date, and has no say in
whether the list puts days or months first. So `2026-03-04 09.03.26` is one event, at 09:03:26, and a
comma, a tab or "from" between them makes it two. `2026-03-04-14-05-09` is two as well, and the second
is in 2009.

#### Numbers and words beside a date

- A number in a note is taken for part of the date if it's written just as that part would be. So
  `chapter 12 March 2026` is on the twelfth, `chapter 6 - 7pm, 4 March 2026` is at 18:00, and
  `14:05:09 -12 degrees` and `14:05 +1000 steps` have a zone. A comma between keeps each of those
  apart, but it takes a word to keep a run of `23:45` from being a time of day.
- A code such as `20-10-12` or `2011-12` is a date of its own, but no part of an IP address is.
- A time's minutes or seconds are no day, so `18:30 March 2026` is just March 2026. But a date that's all
  numbers with no spaces is read whole after a line's number, as in `12:14/03/2026`.
- A date with its year first, such as `2026-03-04`, `2026/03/04` or `2026.03.04`, owns that year, and is
  read whole, with its time, whatever comes before it. So `camera1/2026-01-08.jpg` is on 8 January, and
  `04-03-2026-10-30` is on 30 October unless another mark follows the year. Folders that make a date by
  themselves, as `2026/03/04/` does, still give theirs.
- A date with a day does keep its year if the one that would start there has a number of one digit,
  doesn't exist, or goes on to the same year or the next. So `4 March 2026-6-7pm` and
  `04-03-2026-18-30` are on 4 March, and `03-01-2026-03-31-2026` is two dates.
- Before a month's name, four digits outside 1900 to 2099 are no year if another follows the day, as in
  `IMG_1234-Mar-04-2026`.

#### Hashes and UUIDs

A hash or a UUID gives no date and spoils none, and it stays in the note.

- A UUID is groups of 8, 4, 4, 4 and 12 hex digits, joined by hyphens.
- A hash is a whole word of 7 or more hex digits, which may start with `0x` or git's `g`, and has letters
  in just one case. So is any run of 16 or more that has a letter. A shorter hash, or one that isn't in
  hex, is like any other word.
- A word that's just a date from 1900 to 2099 is no hash. So `04dec2026` and `9dec2019` are dates, and
  `04dec1850` and `4.3.2026added` are lines to check.
- A year-first date is read even if it runs into a hash, as in `cafe2026-03-04` and `2026-03-12ab34f`,
  unless its year does and is outside 1900 to 2099. So `cafe1850-03-04` is a line to check.

### Units and stretches

"Count by" takes the second, minute, hour, day, week or month. Each event moves back to the start of
its own unit, and none is dropped.

- By the minute or hour, an event's written time is cut down, and its zone still applies. By the day,
  week or month, only its written date counts. Weeks start on Monday.
- Labels give events' own dates and times. Pointing at those that land together gives the first and the
  last, and up to three of their notes.
- A coarse unit can make anything sound steady. So any but the second is named under the verdict, with
  how many different ones have events. That's of your own stairway, whichever is faced.
- An echo is long if first to last would take over 3 seconds at the page's own choice of note, whatever
  the slider or the length. A button then offers a coarser unit that helps, by taking 3 or less without
  being one knock. There's no offer without a stairway, and the page never changes the unit by itself.

"From" and "To" each take a day, or are blank for no limit. Both days are included, and an event goes by
its written date, before the unit moves it, so `March 2026` goes by 1 March.

- While either is set, the count reads like "3 of 8 events", and "Whole list" takes both limits away.
- If From is after To, or the stretch has no event, nothing is built and the page says which.
- A stretch of over 10,000 events is refused whole. "Hear the latest" then moves From, and keeps To. If
  the stretch's last day with any events has too many by itself, the page says so instead.
- Date order, and the lines to check, go by the whole list.
- A field that's left half typed is marked, and the stretch goes by the last whole day that it held.

These hold for both the unit and the stretch:

- All that's drawn, said, played or saved as a sound is of the stretch, as counted. A change acts as new
  dates do, so you face your own stairway, and the page waits for a clap.
- Neither changes your text, or has it read again.
- They're choices of your list, and outlast a reload and an edit within it. A new list starts whole and
  by the second, as does an edited example, or a list that was saved before there were units.
- On an example they last until you leave it or pick it again, and don't make it your list.

### Pitch and length

The scale gives the typical gap a pitch. Of two middle gaps, the longer is the typical one.

- The page picks the lowest note from A2 to A6 that fits the echo into half a second, or else A6.
- The slider picks another note. It stands at the note that's nearest to the pitch, but a note is named
  only if it has just that pitch. Both go by the slider's own pitches, which are whole hertz.
- "Make it last" takes 0.1 to 30 seconds, in whole tenths, and fits the pitch so that the first echo to
  the last takes that long. Press Enter, or leave it changed, and the page claps.
- It takes `2.50`, `.5` and `1,5` too. Anything that isn't taken changes nothing, and stays in the field
  while the page says what it takes. Enter in a field that was already blank does nothing.
- The page says when an end of hearing range kept the pitch from the length. Above 19,200 Hz, rounding
  could put two echoes under 1/20,000 of a second apart.
- Moving the slider takes over, and blanks the length. "Choose for me", blanking the length yourself, new
  dates, or a new unit or stretch all leave it blank and have the page choose afresh. The length isn't
  saved.
- A change of date order, or of which dates on a line count, keeps the slider's note, or keeps the length
  and fits it again.
- The figures are those of the sound that's played and saved, and not those that were asked for. The
  pitch is given to the hertz, and the lengths are rounded.

### What you hear and see

- A shuffle has each gap as many times as your list does, and gaps of zero are shuffled like the rest.
- Nothing is dropped or squeezed to make a sound shorter, so a lopsided list can play for hours. The page
  points out a silence of over ten seconds, and has a Stop button.
- A saved sound can be up to a minute. It's 0.416 seconds longer than first to last, for the pause after
  the clap and the last echo's ring.
- A clap pulls as much as it pushes, so however close the echoes, the sound swings about zero.
- If the browser holds the page up for over two seconds, as it may a hidden tab, the sound and its
  picture pause, and then go on from where they were.
- The names of the sounds are rules of thumb. But six or more dates that are evenly spaced but for one
  miss are a steady tone, wherever it falls. A buzz needs uneven gaps that really come round, and not an
  odd gap or two that happen once. A rattle with no long silence gives no figures.
- If the dates at the stairway's two ends are too long to fit between them, as with times on a phone,
  they move out to the picture's edges.

### Earlier lists

When a paste, a file or an edit of an example replaces your list, it's kept in this browser, with its
choices of date order, of which dates count, and of unit and stretch. It can be brought back exactly as
it was, until you forget it or five newer ones push it out, unless the page said that it couldn't be
saved.

- "Earlier lists", under the field, gives the count of events that the whole of each had, and its first
  line that isn't blank, cut short if it's long.
- "Bring back" takes one out and makes it your own, and keeps the list that it replaces. The Undo on the
  notice does the same. Only the latest replacement's notice shows.
- "Forget" removes one from the browser at once, with no Undo.
- A text that's kept again becomes the newest, with the choices that it had last.
- Nothing is kept for a blank list, for an edit within your own list, such as a paste into its field, or
  for a list that's replaced by the same text with the same choices.
- "Clear" keeps nothing, and can be undone for 20 seconds. If you've given another list by then, the
  Undo replaces that one, so it's kept.
- Your own list and the earlier ones share the browser's room, which is about 5 MB. If there's none for
  a replaced list, the notice and its row say so, and it's kept until the page is closed. Up to five are
  kept like that, beside the saved ones, and they push none of those out.
- If there's no room for your own list, the page says so, and tries again when you forget one. Until
  then the browser holds the last one that it saved, which is kept too if a replacement overwrites it.

## Limits

These are misread, with no line to check:

- `2026-03-04 12:30 Amélie` is at 00:30, unless a comma follows the time. After a date,
  `12:30:00 Zürich` leaves the note "ürich".
- `2026-03-04,Jan,1200` has a second event in January 1200. `3:00 p. m.` is at 03:00, `3000 BC` is in
  AD 3000, and a year-first `26-03-04` is in 2004.
- The date counts from midnight in `2026-03-04 24:00`, `Screenshot 2026-03-04 140509.png`,
  `2026-03-04 18.30`, `2026-03-04T183000Z` and `18:30:00 EST, 2026-03-04`.
- The zone is ignored in `18:30:00 +2` and `2026-03-04 18:30+02:00`. A zone's name such as `EST` moves no
  time either, so a list that mixes them can be hours out.
- Fractions of a second are dropped, so beats 1.5 seconds apart are a buzz and not a tone. If they
  counted, a daily batch of rows that are milliseconds apart would play for hours.

The controls have these limits:

- Typing 31 over the day of 20 April in To ends the stretch on 3 April, and that's saved. "Whole list"
  doesn't blank a half-typed day. A browser's date field can't show the year 0.
- A file of NULs is taken for text, and replaces the list. A file that's dropped outside the dates' panel
  isn't opened as a list.
- Within one list, undo is the browser's own. Chromium 156 can leave some of the pasted text behind when
  it undoes a paste over several lines, as it does on any page.
- A stairway of 10,000 events can take a second to build.

The sound and the verdicts have these:

- A verdict may fit only part of a list, or miss a ragged trend.
- The blind test is offered even when its gaps differ too little to hear.
- The scale follows only your typical gap, so the evened stairway can be too slow or too high for a tone,
  and its card says so.
- A short list can't last long. At 20 Hz, two seconds take a span of 40 typical gaps.
- A steady tone is faint above about 8,000 Hz, since little of a clap is that high. Only a short length
  for a long list gets there, and a coarser unit brings it down. A high tone also starts and ends with a
  thump, which is as long as a clap.

## The code

`stet release` writes the site to site/dist. The program is in site/src, and starts in app.stet.

- rules/ has the stairways and the sound, picture/ works out the drawings, and shelf.stet has the rules
  for earlier lists. Like dates/, they have no var or view.
- dates/ reads the text, starting in reading.stet, and counts a stretch of it. finding.stet goes through
  a line once hashes.stet has hidden its hashes. forms.stet and clock.stet read one date or time,
  years.stet settles which date owns a year, and joining.stet gives a date its time, past what leads.stet
  lets come between.
- state/ has the vars. source.stet has the list that's showing, own.stet and earlier.stet save lists, and
  switching.stet has every way of coming to another list.
- views/ has the markup, and speaker.stet talks to Web Audio.

The claims are in rules/, dates/, shelf.stet, state/player.stet and app.stet. Claims, spec functions and
the tests' models have their own figures and sums, even where those look like copies of the code, so that
one slip can't change both. Tests share the helpers in site/src/support and site/src/dates/support. The
scripts in site/test, which need only Node and Chromium, share those in site/test/support.

The page uses Stet's look, icons, dialog, toasts, shortcuts, uploads and code_view's field. It leaves
tabs, since the three cards have to play again when the chosen one is pressed, and arrow keys
shouldn't set them off. It leaves tooltips, since the steps are one path and not an element each,
and zoomable, since a press on the picture is a clap and the whole span is what's heard. It leaves
extra/undo, since earlier lists are brought back in any order, and after a reload. It leaves
range_slider, since each end of a stretch is an exact day or blank, and a list can span centuries.
