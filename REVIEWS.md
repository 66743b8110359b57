# Reviews

## 9 January 2027, of 560a766

I drove the built page in headless Chromium, with its own keys, mouse and touch, and measured the
saved WAVs. I didn't hear a real speaker. I tried:

- Some 30 entries in "Make it last", both limits of the pitch, leaving a changed length for a dozen
  controls, and the end dates from 280 to 961 pixels wide.
- 15 random lists with ties, against my own sums for the pitch, each echo's place and strength, the
  shuffle's gaps and the three lengths. Also the years 0 to 9999, and 10,000 events in one second.
- Over 100 ways of writing a line, joined files with byte order marks and bare CRs, and nine large
  lists of up to 4 MB. The slowest, of 790,000 lines, took 10 seconds to open and 11 for a key.
- Two tabs, clearing twice and undoing both, and bringing a list back while the storage is full.

The three bugs are all in reading dates. I found none in lengths, stairways or earlier lists.

### Bugs, worst first

**1. A full date is replaced by a wrong one after a folder's name, with no warning.** Paste the eight
weekly lines from `camera1/2026-01-01.jpg`, `camera1/2026-01-08.jpg` to `camera1/2026-02-19.jpg`.

- It should be "A steady tone" with a typical gap of 7 days, as it is with `camera/`. README.md takes
  `2026-03-04` and files' names, and keeps the rest of a line as a note.
- It's "One knock", with all eight at "Jan 2026" and no line to check.

Each of these is one event on 4 March 2026 too, and none gives a line to check. README.md lets a
note's number join a date, as in `chapter 12 March 2026`, but these dates are already whole.

| Line | What the page read |
|-|-|
| `Photos/2026/03/2026-03-04.jpg` | Mar 2026 |
| `logs/server2/2026-03-04.log` | Feb 2026 |
| `cam1/2026-03-04_14-05-09.mkv` | two events, 14 May 2009 and Jan 2026 |
| `1. May, 2026-03-04` | 1 May 2026, though `May, 2026-03-04` is read rightly |
| `a1b5dec 2026-03-04 Fix` | 5 Dec 2026 |
| `e47feb3 2026-03-04 Fix` | 3 Feb 2026 |

**2. Part of a commit's hash, or of a UUID, becomes an event that never happened.** Paste
`578a34f7db816c313c3bd23afcff9dec3665e2c3 2022-04-07`.

- It should be one event. The page asks for commits by name, and each event has exactly one echo.
  README.md makes a code such as `2011-12` a date, but not a few characters from inside a longer word.
- It's two, and the second is on 9 Dec 3665. The same happens with git's usual `commit` and `Date:` lines.

Among 1,000 daily commits, that line turns "A steady tone" of 568 ms into "A rattle" of 5.7 minutes.
The page points out the silence, but names no line. I made ten logs of 1,000 real SHA-1 hashes, and
five of them gained or lost an event.

- `3a2dc677d8e85ac856541744e288d504882feb36 2020-07-09` gives no event, and "has a date that doesn't
  exist".
- `af3e1334-08b9-425c-a5bc-59fe534248e6,2020-02-10` gives a second event, in "Aug 1334". All four lists
  that I made of 1,000 such rows had the wrong count, and some 40 to 50 good rows were listed as having
  a date that doesn't exist.

**3. A note that starts with "Am" and an accented letter moves noon to midnight, with no warning.**
Paste `2026-03-04 12:30 Amélie`.

- It should be at 12:30 with the note "Amélie", as it is for `Amelie`. One date with its time is one
  event, at the time that's written.
- It's at 00:30, with the note "élie". `América` and `Amália` move it too, and
  `2026-03-04 7 amêndoas` is at 07:00. `2026-03-04 12:30:00 Zürich` keeps its time, but its note is
  "ürich".

### For the owner to decide

- **Should a high tone be saved on top of a large constant offset?** README.md says only that it's
  faint. Take the ticket's 6,001 days, enter 0.6, and save. The page says "A steady tone" at 10 kHz,
  but the steady part of the file stays between 0.695 and 0.712 of full scale. The tone is 42 dB below
  that offset, and 54 dB below at 19,200 Hz. The offset is 0.35 with a length of 2, and 0.21 at the
  page's own note. Under a video it would use up the room for other sound, and a cut would click.
- **Should one pile of events make all the others too faint to hear?** With 500 events on one day, as
  after an import, and 100 more a month apart, each single echo peaks at 62 of 32,767, which is 54 dB
  below the pile. With 9,900 it peaks at 3. The page doesn't say so.
- **Should a time or a zone that isn't understood be a line to check?** README.md says that most give no
  warning. `2026-03-04 18:30+02:00` is two hours out. `2026-03-04T183000Z`, `2026-03-04 24:00` and
  `March 4, 2026 from 6 to 7pm` all count from the start of 4 March.
