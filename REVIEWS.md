# Reviews

## 9 January 2027, of 560a766

I drove the built page in headless Chromium, with its own keys, mouse and touch, and measured the
saved WAVs. I didn't hear a real speaker. I tried:

- Some 30 entries in "Make it last", both limits of the pitch, leaving a changed length for a dozen
  controls, and the end dates from 280 to 961 pixels wide.
- 15 random lists with ties, against my own sums for the pitch, each echo's place and strength, the
  shuffle's gaps and the three lengths. Also the years 0 to 9999, and 10,000 events in one second.
- Over 100 ways of writing a line, joined files with byte order marks and bare CRs, and nine large
  lists of up to 4 MB. The slowest, of 790,000 lines, took 10 seconds to open and 11 for a key.
- Two tabs, clearing twice and undoing both, and bringing a list back while the storage is full.

The three bugs are all in reading dates. I found none in lengths, stairways or earlier lists.

### Bugs, worst first

**1. A full date is replaced by a wrong one after a folder's name, with no warning.** Paste the eight
weekly lines from `camera1/2026-01-01.jpg`, `camera1/2026-01-08.jpg` to `camera1/2026-02-19.jpg`.

- It should be "A steady tone" with a typical gap of 7 days, as it is with `camera/`. README.md takes
  `2026-03-04` and files' names, and keeps the rest of a line as a note.
- It's "One knock", with all eight at "Jan 2026" and no line to check.

Each of these is one event on 4 March 2026 too, and none gives a line to check. README.md lets a
note's number join a date, as in `chapter 12 March 2026`, but these dates are already whole.

| Line | What the page read |
|-|-|
| `Photos/2026/03/2026-03-04.jpg` | Mar 2026 |
| `logs/server2/2026-03-04.log` | Feb 2026 |
| `cam1/2026-03-04_14-05-09.mkv` | two events, 14 May 2009 and Jan 2026 |
| `1. May, 2026-03-04` | 1 May 2026, though `May, 2026-03-04` is read rightly |
| `a1b5dec 2026-03-04 Fix` | 5 Dec 2026 |
| `e47feb3 2026-03-04 Fix` | 3 Feb 2026 |

**2. Part of a commit's hash, or of a UUID, becomes an event that never happened.** Paste
`578a34f7db816c313c3bd23afcff9dec3665e2c3 2022-04-07`.

- It should be one event. The page asks for commits by name, and each event has exactly one echo.
  README.md makes a code such as `2011-12` a date, but not a few characters from inside a longer word.
- It's two, and the second is on 9 Dec 3665. The same happens with git's usual `commit` and `Date:` lines.

Among 1,000 daily commits, that line turns "A steady tone" of 568 ms into "A rattle" of 5.7 minutes.
The page points out the silence, but names no line. I made ten logs of 1,000 real SHA-1 hashes, and
five of them gained or lost an event.

- `3a2dc677d8e85ac856541744e288d504882feb36 2020-07-09` gives no event, and "has a date that doesn't
  exist".
- `af3e1334-08b9-425c-a5bc-59fe534248e6,2020-02-10` gives a second event, in "Aug 1334". All four lists
  that I made of 1,000 such rows had the wrong count, and some 40 to 50 good rows were listed as having
  a date that doesn't exist.

**3. A note that starts with "Am" and an accented letter moves noon to midnight, with no warning.**
Paste `2026-03-04 12:30 Amélie`.

- It should be at 12:30 with the note "Amélie", as it is for `Amelie`. One date with its time is one
  event, at the time that's written.
- It's at 00:30, with the note "élie". `América` and `Amália` move it too, and
  `2026-03-04 7 amêndoas` is at 07:00. `2026-03-04 12:30:00 Zürich` keeps its time, but its note is
  "ürich".

### For the owner to decide

- **Should a high tone be saved on top of a large constant offset?** README.md says only that it's
  faint. Take the ticket's 6,001 days, enter 0.6, and save. The page says "A steady tone" at 10 kHz,
  but the steady part of the file stays between 0.695 and 0.712 of full scale. The tone is 42 dB below
  that offset, and 54 dB below at 19,200 Hz. The offset is 0.35 with a length of 2, and 0.21 at the
  page's own note. Under a video it would use up the room for other sound, and a cut would click.
- **Should one pile of events make all the others too faint to hear?** With 500 events on one day, as
  after an import, and 100 more a month apart, each single echo peaks at 62 of 32,767, which is 54 dB
  below the pile. With 9,900 it peaks at 3. The page doesn't say so.
- **Should a time or a zone that isn't understood be a line to check?** README.md says that most give no
  warning. `2026-03-04 18:30+02:00` is two hours out. `2026-03-04T183000Z`, `2026-03-04 24:00` and
  `March 4, 2026 from 6 to 7pm` all count from the start of 4 March.

## 9 January 2027, a second look, of e1b6770

The code is the same as in the review above, so its bugs still stand. I looked where it didn't, in the
built page in headless Chromium, with its own keys, mouse and clipboard. I didn't hear a real speaker.
I tried:

- Undo and redo in the dates' field across changes of list, and typing over days in From and To.
- The verdicts of the examples, of some 15 lists of known shape, and of 450 weekly lists with one week
  missed. Also what's said of a step, for some 30 more ways of writing a list.
- The blind test: its score, its keys, the samples behind each door, and its speed on 10,000 events.
- Empty, binary, UTF-16 and Latin-1 files, dropped files, damaged or blocked storage, and no Web Audio.
- 1,500 lists of jumbled pieces of dates, and 3,000 random presses, keys and resizes. None gave an
  error, and the count of events always matched the count of steps.

### Bugs, worst first

**1. Ctrl+Z puts text from another list into the one that's showing, and it's saved.** Under "Your own
dates", paste the lines `2026-01-01`, `2026-01-08` and `2026-01-15`. Select all, and delete them. Open
a file of the lines `2027-05-05` and `2027-06-06`, which ends in a newline. Press Ctrl+Z.

- It should do nothing, or go back to what was there before the file. The deletion was in another list,
  and site/test/editing.mjs says that such edits can't be replayed on an example.
- The list is now the file's two dates and then the three deleted ones. It's "5 events" with no line to
  check, and a reload keeps it. The focus needn't be in the field. Redo takes the text out again.

It follows the deletion or replacement of a selection. Each of these starts with the same three lines:

| Then | What Ctrl+Z gives |
|-|-|
| Select the last line with the break before it, delete it, and paste the two 2027 lines outside the field | The new list, with `2026-01-15` added |
| Delete that line in the same way, and pick "Swims" | All 90 swims and `2026-01-15` as your own list. Yours goes to Earlier lists |
| Select all, paste the 2027 lines over them, pick "Swims", and go back to "Your own dates" | Both lists, joined at `2027-06-062026-01-01`, which loses those two events |

**2. A rattle's count of "long silences" includes gaps that are the shortest in the list.** Paste the
100 days from `2026-01-01` to `2026-04-10`, and the 100 from `2027-04-11` to `2027-07-19`.

- It should say that 1 long silence fills 65% of the time. One gap is 366 days, and the other 198 are
  a day each. README.md calls a sound's name a rule of thumb, but this is given as a fact of the dates.
- It says "39 long silences fill 71% of the time". Likewise, 21 weekly dates and one `9999-12-31` have
  "4 long silences", three of which are ordinary weeks.

**3. A steady habit with one miss is said to have a repeating pattern.** Paste the Thursdays from
`2026-01-01` to `2026-04-02`, without `2026-01-15`.

- It should be "A steady tone", as it is when `2026-02-05` is the one left out. Eleven gaps are 7 days,
  and one is 14. character.tests says that steady events are a tone "with one missed".
- It's "A buzz. The gaps are uneven, but the same 2 come round again and again." Its shuffle is "A steady
  tone", so by the page's own guide the listener has found a pattern in time. Of the 144 weekly lists of
  13 to 21 dates with one week missed, 66 are called a buzz.

**4. Typing a day that doesn't exist moves the stretch to a day that nobody chose.** Paste the 181 days
from `2026-01-01` to `2026-06-30`, and set To to 20 April 2026. Type `31` over its day.

- The stretch should stay at 110 events. README.md says that a day left half typed changes nothing, and
  typing 31 April into a blank To does change nothing.
- The field shows `04/31/2026` and is marked, but the stretch now ends on 3 April, with 93 events, and a
  reload keeps that. With To at 31 May, typing `11` over the month ends it on 31 January.

**5. "Whole list" doesn't blank a half-typed day.** On "Books finished", set From to 3 March 2025, type
only `0303` in To, and press "Whole list".

- Both fields should be blank, as README.md says.
- To keeps `03/03/yyyy` and its mark, and the button is now disabled. They're still there, with a notice
  of an invalid date, after picking "Swims".

### For the owner to decide

- **Should the blind test be offered when its doors sound the same?** The proof says only that their gaps
  are in different orders. With 30 Mondays at 09:00, each up to 3 seconds late as a scheduled job is, all
  three doors played the same samples in three rounds of five, and guesses were still marked.
- **Should a verdict speak for the whole list when it fits only part?** 100 daily gaps, 50 weekly ones and
  100 daily are "A steady tone. One comes about every day", though 64% of the time is weekly. So are 40
  days that go from 1 event to 40 a day. Twice a day on weekdays repeats exactly, but "The gaps wander".
- **Should a comma keep a name and an amount from being a date?** README.md offers a comma to keep a
  note's number out of a date, but `2026-03-04,Jan,1200` gives a second event in January 1200, and
  `2026-03-04, May, 1500` one in May 1500. A tab does keep them apart.
- **Should these be lines to check?** `3:00 p. m.`, as Spanish writes it, is read as 03:00. `3000 BC` is
  read as AD 3000, so a quickening list of such years is "A falling chirp". `26-03-04` can't be read with
  its year first, so four weekly dates like it come out 7 years apart.
- **Should a binary file be refused?** README.md refuses a file that isn't text. A tar archive, a file of
  2,000 NULs, and UTF-16 with no byte order mark each replace the list, which is kept.
- **Should a file that's dropped on the stairway be opened?** Text can be pasted anywhere, but a file
  dropped outside the dates' panel opens in a new tab.
