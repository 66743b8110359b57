# Clap at Your Data

Paste the dates of anything that keeps happening, and the page builds a stone stairway with a step
for each. Clap, and every step echoes. A habit comes back as a tone, a quickening as a chirp, and
bursts as a rattle. The sound is all synthesized in the page, and your dates stay in your browser.

    stet run --watch    # serves it at http://127.0.0.1:8080, with Node 22.15 or later
    stet prove          # proves the claims
    stet test           # runs the tests, which need Chromium. --scripts adds those in site/test
    stet release        # writes the site to site/dist

It's written in Stet, whose pages are experimental. It has only been tried in Chromium.

## Using it

- **Pick an example, or give your own dates** by typing, pasting or dropping text files. They can
  be written as `2026-03-04`, `4 March 2026`, `Mar 4, 2026 at 6pm`, `3/4/26`, `March 2026`, a
  timestamp, or a file's name such as `Screenshot 2026-03-04 at 14.05.09.png`. The rest of a line
  is kept as a note. A Unix time of 10 or 13 digits is read if it's alone on its line.
- **Several files** are joined into one list, in the order given, each starting on a new line, and no
  duplicates are removed. They're opened all together or not at all: if they're over 4 MB in all, or
  one isn't text, the page says so and changes nothing.
- **Undo and redo** in the field only take back or repeat edits to the list that's showing. Once
  another list has been shown, or another tab has changed yours, they can't reach the earlier edits.
- **Clap.** Each star is the pitch of the gap below it. Point at a step, or use the arrow keys, to
  see which event it is.
- **Count by** a coarser unit, or hear just **a stretch** of the list, as below.
- **Compare** with the *evened* stairway, which has equal gaps, and the *shuffled* one, which has
  the same gaps in another order. The slider sets the scale of all three.
- **Make it last** as many seconds as you ask, as below.
- **Test your ears** by picking the real stairway from two shuffles, or **save the sound** as a WAV.

## Making it last

"Make it last", under the slider, takes 0.1 to 30 seconds, in whole tenths. Press Enter, or leave it
changed, and the page claps. **The typical gap gets the pitch that fits first to last to that length,
to the nearest hertz, halves up, but never leaves hearing range.**

- So the pitch stops at 20 Hz and at 19,200 Hz, and the page says when that kept it from the length.
  Any higher, and rounding could put two echoes under 1/20,000 of a second apart.
- **The pitch and the lengths in the figures are those of the sound that's played and saved,** and not
  those that were asked for. The pitch is given to the hertz, and the lengths are rounded as ever.
- The length is from the first echo to the last. A saved sound is 0.416 seconds longer, for the pause
  after the clap and the last echo's ring.
- A note is named only if it has just that pitch. The slider stands at the note that's nearest in
  hertz, or the lower of two. Both go by the slider's own pitches, which are whole hertz.
- `2.50`, `.5` and `1,5` are taken too. Anything that isn't taken changes nothing, and stays in the
  field while the page says what it takes.
- Moving the slider takes over, and blanks the field. "Choose for me", new dates, or a new unit or
  stretch blank it too, and the page chooses afresh. Blanking it yourself acts as "Choose for me" does.
- **With the field blank, the scale is the slider's note.** Enter in a field that was already blank does
  nothing. The length isn't saved.
- A change of date order, or of which dates on a line count, keeps the length and fits it again, as it
  keeps the slider's note.

## Counting by a unit

"Count by", under the stairway, takes the second, minute, hour, day, week or month. **Each event
moves back to the start of its own unit. Those that land together add together, and none is dropped.**

- By the minute or hour, an event's written time is cut down, and its zone still applies. By the day,
  week or month, only its written date counts. Weeks start on Monday, and a Unix time is in UTC.
- Labels give events' own dates and times. Those that land together stay in order of time, and
  pointing at them gives the first and the last.
- A coarse unit can make anything sound steady. So any but the second is named under the verdict,
  with how many different ones have events. That's of your own stairway, whichever is faced.
- If first to last would take over 3 seconds at the page's own choice of note, whatever the slider or
  the length, a button offers the finest coarser unit that takes 3 or less and isn't one knock. There's
  no offer if there's no such unit, or no stairway. The page never changes the unit by itself.

## A stretch

"From" and "To" each take a day, or are blank for no limit. **Every event in the stretch gives exactly
one echo, and no other gives any.** Both days are included, and an event goes by its written date,
before the unit moves it. `March 2026` goes by 1 March.

- While either is set, the count reads like "3 of 8 events", and "Whole list" blanks both.
- If From is after To, or the stretch has no event, nothing is built and the page says which.
- A stretch of over 10,000 events is refused whole. "Hear the latest" then sets From to the earliest
  event's day that leaves at most 10,000, and keeps To. If the stretch's last day with any events has
  more by itself, the page says so instead.
- Date order, and the lines to check, go by the whole list.
- A day that's left half typed changes nothing, and its field is marked. A browser's date field can't
  show the year 0.

These hold for both the unit and the stretch:

- All that's drawn, said, played or saved as a sound is of the stretch, as counted. A change acts as
  new dates do: you face your own stairway, the page chooses the note afresh, and it waits for a clap.
- Neither changes your text, or has it read again.
- They're choices of your list, and outlast a reload and an edit within it. A new list starts whole
  and by the second, as does an edited example, or a list that was saved before there were units.
- On an example they last until you leave it or pick it again, and don't make it your list.

## Earlier lists

When a paste, a file or an edit of an example replaces your list, it's kept in this browser, with
its choices of date order, of which dates count, and of unit and stretch. **It can be brought back
exactly as it was, until you forget it or five newer ones push it out, unless the page said that it
couldn't be saved.**

- "Earlier lists", under the field, has them newest first, each with the count of events that the
  whole of it had, and its first line that isn't blank, cut short if it's long.
- **Bring back** takes one out and makes it your own, and keeps the list that it replaces. The Undo
  on the notice does the same. Only the latest replacement's notice shows.
- **Forget** removes one from the browser at once, with no Undo.
- The same text is kept once, as the newest, with the choices that it had last.
- Nothing is kept for a blank list, for an edit within your own list, such as a paste into its
  field, or for a list that's replaced by the same text with the same choices.
- **Clear** keeps nothing, and can be undone for 20 seconds. If you've given another list by then,
  the Undo replaces that one, so it's kept.
- Your own list and the earlier ones share the browser's room, which is about 5 MB. If there's none
  for a replaced list, the notice and its row say so, and it's kept until the page is closed. Up to
  five are kept like that, beside the saved ones, and they push none of those out.
- If there's no room for your own list, the page says so, and tries again when you forget one. Until
  then the browser holds the last one that it saved, which is kept too if a replacement overwrites
  it.

## Verdicts

The names of the sounds are rules of thumb, but these hold:

- **Six or more dates that are evenly spaced but for one miss are a steady tone,** wherever it falls.
- A buzz needs uneven gaps that really come round. An odd gap or two that happen once make none.
- **A rattle's long silences are the gaps of at least four typical ones.** It gives their count, and their
  share of the span, rounded down. If there are none, it gives neither.

## Where the brief was open

- "The exact list of gaps" in a shuffle is taken to mean the same gaps, each as many times, in
  another order if there is one. Gaps of zero are shuffled like the rest.
- "The typical gap" is the median of the gaps that aren't zero, or the longer of the middle two.
- Keeping that gap audible can make a lopsided list play for hours. Nothing is dropped or squeezed
  to prevent it. The page points out a silence of over ten seconds, and has a Stop button.

## Which times are read

One date with its time is one event, at the second that's written, in these forms. The date has to
have a day.

| Form | Examples |
|-|-|
| A time after the date, which may have "at" or a `T` before it | `Mar 4, 2026 at 6pm`, `2026-03-04 - 18:30`, `2026-03-04T18:30:00.250` |
| A time before the date | `6:30 PM, 4 March 2026`, `18:30 on Wednesday 2026-03-04` |
| A time between the day and the year | `Mar 4 18:30:00 2026`, `Mar 4 18:30:00 EST 2026` |
| A file's time, by the rule below | `2026-03-04 at 18.30.00`, `2026-03-04T18-30-00` |
| A range, by the rule below | `4 March 2026 6-7pm`, `10am - 11am, 4 March 2026` |
| A zone after seconds, in a `T` timestamp, or after a year that follows the time | `Z`, `UTC`, `-0800`, `+05:30`, `+02`, `GMT+0100` |
| A zone after any time but a file's, past one space | `-0800`, `UTC+05:30`, `GMT+2` |

Spaces, tabs, a weekday, "on" and any of `,;:|_-–—·⋅@"()[]` may come between a date and the time
before or after it, and "from" between a date and the time after it. Apart from a file's, a time needs
a colon, or am or pm as in `6.30 pm`. One before a date has to start the line, or follow a space, a tab
or one of `,;|(["`. A date with a time on both sides takes the one after it, if only spaces, commas,
tabs, "at", "from", `⋅` or a `T` come between, and otherwise the one before. Apart from that, a time
between two dates goes with the first.

Other forms aren't understood, and most give no warning. Point at a step to see how it was read.

- The date counts from midnight in `2026-03-04 18.30`, `2026-03-04T183000Z` and
  `18:30:00 EST, 2026-03-04`.
- The zone is ignored in `18:30:00 EST`, `18:30:00 +2` and `2026-03-04 18:30+02:00`.

A number in a note is taken for part of the date if it's written just as that part would be. So
`chapter 12 March 2026` is on the twelfth, `14:05:09 -12 degrees` and `14:05 +1000 steps` have a
zone, and a run of `23:45` beside a date is a time of day. A comma settles all but the last, and a
word between settles that. A code such as `20-10-12` or `2011-12` is a date of its own, but no part
of an IP address is.

A time's minutes or seconds are no day, so `18:30 March 2026` is just March 2026. But a date that's all
numbers with no spaces is read whole after a line's number, as in `12:14/03/2026`.

### A range of times

- Two times joined by a hyphen, an en dash or "to", with or without spaces, are a range. It may stand
  wherever a time may, before or after its date. The event is at its start.
- If only the end has am or pm, a start with an hour from 1 to 12 takes the same, unless that puts it
  later than the end, and then it takes the other. Such a start may be a bare hour, or have a dot as
  in `6.30-7.30 pm`. So `6-7pm` is at 18:00, `9 to 5 pm` at 09:00 and `11:30 to 12:30 am` at 23:30.
- Whatever can be read as part of a date, as a zone or as a file's time is read as that, as in
  `3/4/26 - 7pm` and `18:30:00-05:00`. A time that goes with another date ends no range, so
  `2026-03-04 6:30 - 7:30 pm 2026-03-05` is at 06:30 on one day and 19:30 on the next.

A zone after the end counts for a start that has none, as in `18:30-19:30 +0200`.

The rule's limit is that it goes by the text alone. `8-9pm` is at 20:00 even if a day of thirteen
hours was meant, and `chapter 6 - 7pm, 4 March 2026` is at 18:00. Writing `8am` settles the first,
and a comma for the hyphen settles the second. And `06:30:00-07:30 pm` has a zone, unless there's a
space after its hyphen.

### A time, or a short date?

The text can't always tell them apart, so there's one rule. Three numbers are the time of the date
before them when all of these hold:

- That date has a day and a four-digit year, and no time yet.
- Only spaces, one underscore, one `T`, or the word "at" with any spaces around it come between.
- They're joined by two dots or by two hyphens. The first has one or two digits, and the others
  exactly two.
- They make a time that exists, as hours, minutes and seconds.

Such a time may have am or pm after it, and takes no time zone. It's never also a date, and has no
say in whether the list puts days or months first. Other numbers are read as a date if they look
like one.

The rule's limit is that `2026-03-04 09.03.26` is one event, at 09:03:26, even if 9 March was meant.
A comma, a tab or "from" between them makes it two.

## What stands beside a date

### A folder or a word

**A date with its year first, such as `2026-03-04`, `2026/03/04` or `2026.03.04`, is read whole, with its
time, whatever comes before it.** Its year isn't the end of another date, so `camera1/2026-01-08.jpg`
is on 8 January. Folders that make a date by themselves, as `2026/03/04/` does, still give theirs.

The rule's limit is that `04-03-2026-10-30` is on 30 October, even if 10:30 on 4 March was meant.
Another mark after the year settles that. A date with a day does keep its year if the one that would
start there has a number of one digit, doesn't exist, or goes on to the same year or the next. So
`4 March 2026-6-7pm` and `04-03-2026-18-30` are on 4 March, and `03-01-2026-03-31-2026` is two dates.

### A hash or a UUID

**A hash or a UUID gives no date and spoils none.** It stays in the note.

- A UUID is groups of 8, 4, 4, 4 and 12 hex digits, joined by hyphens.
- A hash is a whole word of 7 or more hex digits, which may start with `0x` or git's `g`, and has letters
  in just one case. So is any run of 16 or more that has a letter.
- A word that's just a date from 1900 to 2099, as `04dec2026` is, is no hash. And a year-first date is
  read even if it runs into one, as in `cafe2026-03-04`, unless its year does and is outside those.

The rule's limit is that it goes by the look of a word. The hash `9dec2019` is a date, and so is the start
of `2026-03-12ab34f`. `04dec1850`, `cafe1850-03-04` and `4.3.2026added` are lines to check. A shorter
hash, or one that isn't in hex, is like any other word.

## Limits

- **Fractions of a second are dropped,** so beats 1.5 seconds apart are a buzz and not a tone. If they
  counted, a daily batch of rows that are milliseconds apart would play for hours.
- **`2026-03-04-14-05-09` is two events,** by the rule for a file's time, and the second is in 2009.
- **A zone's name such as `EST` moves no time,** so a list that mixes them can be hours out.
- **The evened stairway may be out of hearing.** The scale follows only your typical gap, so the
  evened one can be too slow or too high for a tone, and its card says so.
- **Within one list, undo is the browser's own.** Chromium 156 can leave some of the pasted text
  behind when it undoes a paste over several lines, as it does on any page.
- **A short list can't last long.** At 20 Hz, two seconds take a span of 40 typical gaps.
- **A steady tone is faint above about 8,000 Hz,** since little of a clap is that high. Only a short
  length for a long list gets there, and a coarser unit brings it down.

## The rules, and what's proved

These are proved for every input, by the claims in site/src/rules, dates/, shelf.stet,
state/player.stet and app.stet. What's said of a stairway holds at any unit and stretch.

The proofs start from the events that were read, so a misread date still gives a wrong stairway.
Reading the dates, and joining the controls to these rules, are only tested. Nor do the proofs say
that the page never stops with an error.

- **Every event in the stretch is one step and one echo, and no other is any.** A stairway is built
  whenever the stretch has from 1 to 10,000 events. Each step is at the start of its event's unit, and
  those that land together are in order of time. Its echo's delay is in proportion to its distance
  from the first, rounded down to an eighth of a sample.
- **Whole and by the second, nothing moves.** Each event is at its exact distance from the first.
- **"Hear the latest" keeps as much as fits.** Of the days that have events, it finds the earliest that
  leaves at most 10,000, if there is one.
- **The unit that's offered is the finest that helps.** There's an offer whenever the echo is long and
  some unit helps, and at no other time. What counts as long, and as helping, is only tested.
- **Echoes add together.** A sound is your clap and, from 0.4 seconds on, the sum of one equally strong
  echo for each step. It lasts until its last echo is over.
- **Nothing clips.** No sample goes past 0.901 of what a speaker takes. If echoes pile up, they're all
  turned down just enough to fit the highest peak in the compared sounds. None is turned down to zero,
  but a lone echo beside a pile of hundreds can be too faint to hear.
- **A shuffle keeps every gap, and the span.** It's in a new order unless all the gaps are equal,
  because it's drawn again until it is.
- **Evening keeps the span and the number of steps.** Each step is within a millisecond of its even
  place.
- **The typical gap is in hearing range.** It's a median of your gaps that aren't zero. At any scale,
  its two echoes are from 1/20,000 to 1/20 of a second apart, in your stairway and the shuffled one.
  That doesn't promise a tone that you can hear: a high one is very faint, and the evened stairway's
  gap can be out of range.
- **A length gets the nearest whole hertz,** halves up, from 20 to 19,200 Hz. Unless it needs a pitch
  beyond those, all three stairways last that long, give or take 2.5% and an eighth of a sample. The
  higher the pitch, the smaller that share.
- **The note that's found for a pitch is the nearest,** or the lower of two. The notes' own pitches and
  names are only tested.
- **The three stairways share one scale and one volume,** and their echoes start and end together. One
  whose echoes pile up more can still sound louder.
- **The blind test has one right door,** and can be played whenever the gaps differ. The other two have
  the same gaps in a different order, and may be alike. All three share one scale, clap, volume and
  length.
- **A rattle counts just its long silences,** and gives their share of the span, rounded down. Which
  lists are rattles, and the sentence that gives those figures, are only tested.
- **The player sends each second of a sound once, in order,** and hushes the speaker first. It sends
  them all unless it's stopped or the browser has no sound, and nothing else on the page sends any.
  This one relies on Stet's model of a page, which is experimental.
- **Making room for an earlier list pushes out no other,** unless that has the same text, or is the
  oldest of five. Each text is listed once, newest first. That a replaced list is really kept and
  saved is only tested.

One thing is checked at run time. When the page makes its clap, it checks that the clap is no longer
or louder than those proofs suppose.

These are only tested:

- Finding the dates in the text, and reporting each line that gave none. Tests on generated lists
  check that the kind of space makes no difference, that the times, ranges and zones above are read
  as the right instants, and that a list which mixes forms and has numbers in its notes gives just
  its own events. Others put drawn folders, hashes and UUIDs beside a date, and site/test/hashes.mjs
  opens a thousand rows with real ones.
- That an event has the day and time that were written, and how many different units have events.
  Generated lists with mixed zones are compared with the same lines cut down by hand.
- That the unit and stretch are the ones chosen, stay with their list, and leave its text alone.
  site/test/choosing.mjs types days with Chromium's own keys, and times changes to a 4 MB list.
- What "Make it last" takes, when it claps and what blanks it, and that the figures match the sound.
  site/test/choosing.mjs enters lengths too, on that list.
- That each control plays the sound that it names, at the scale that's shown. Page tests find the
  echoes in the samples that a fake speaker is given.
- When each second starts, that Stop or another clap silences it, and that a stall loses and
  overlaps nothing, and holds the picture back too. site/test/speaker.mjs records what Chromium's
  Web Audio renders, on a clock that it moves itself, and compares every sample with the saved WAV.
  No test hears a real speaker.
- That your own list is kept, and that a paste gives its text even if a picture was copied with it.
  site/test/editing.mjs uses Chromium's own clipboard.
- That no undo or redo puts one list's text into another. site/test/undoing.mjs tries Chromium's own,
  after each way of coming to another list.
- That a replaced list is kept, brought back as it was, and forgotten. Random sessions in two tabs
  are compared with a model, and site/test/room.mjs fills Chromium's own storage with 4 MB lists.
- That files are opened all together or not at all.
- That the clap isn't silent, that even steps ring at the stated pitch and quickening ones rise, and
  that the WAV holds the sound that was heard.
- That steady echoes swing about zero, to 1% of full scale, however close they are, and how loud a tone is.
- That shuffles are random, that drawing one comes to an end, and the blind test's odds of luck.
- The names of the sounds, and every other figure, drawing and control. One miss is tried at every place
  in steady lists of up to 35 dates.

## Other things that you might notice

- Times are read to the second. One with no zone is taken as it's written, so every day has 24
  hours. A month or a year counts from its first day. Month names are English.
- `a.m.` and `p.m.` mean what `am` and `pm` do, in either case and with or without the last dot.
- A no-break, narrow no-break or thin space (U+00A0, U+202F or U+2009) is read as a plain space,
  anywhere in a line. The text in the field stays as it was given.
- `4. 3. 2021` is read as `4.3.2021` is, and `2021-Mar-04` or `2021/March/4` as `2021-03-04` is. But four
  digits outside 1900 to 2099 are no year there if another follows, as in `IMG_1234-Mar-04-2026`.
- A year alone counts only in a list that has no fuller dates. Two-digit years run from 1969 to 2068.
- Whether `3/4/2026` is in March or April is settled by the list's other dates, or else by the
  browser's language. Every date on a line counts. The page has a choice for each of these.
- A stairway holds 10,000 events, which can take a second to build. A saved sound can be up to a
  minute.
- The page picks the lowest note from A2 to A6 that fits the echo into half a second, or else A6.
  New dates go back to that choice.
- If the dates at the stairway's two ends are too long to fit between them, as with times on a phone,
  they move out to the picture's edges.
- Far steps are as loud as near ones, and the first always answers 0.4 seconds after the clap. If
  echoes pile up, all three stairways are turned down together.
- A clap pulls as much as it pushes, so however close the echoes, the sound swings about zero. A high
  tone still starts and ends with a thump, which is as long as a clap.
- If the browser holds the page up for over two seconds, as it may a hidden tab, the sound and its
  picture pause, and then go on from where they were.
- The full moons were calculated, the states' dates are historical, and the other examples are invented.

## The code

In site/src, rules/ has the stairways and the sound, dates/ reads the text and counts a stretch of
it, and picture/ works out the drawings. shelf.stet has the rules for earlier lists. None of them has
a var or a view. state/ has the vars, views/ has the markup, and speaker.stet talks to Web Audio.
site/test has the scripts that record the speaker, use the clipboard, undo and the keys, and fill the
storage, which need only Node and Chromium.

The page uses Stet's look, icons, dialog, toasts, shortcuts, uploads and code_view's field. It leaves
tabs, since the three cards have to play again when the chosen one is pressed, and arrow keys
shouldn't set them off. It leaves tooltips, since the steps are one path and not an element each,
and zoomable, since a press on the picture is a clap and the whole span is what's heard. It leaves
extra/undo, since earlier lists are brought back in any order, and after a reload. It leaves
range_slider, since each end of a stretch is an exact day or blank, and a list can span centuries.
