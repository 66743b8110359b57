# Clap at Your Data

Paste the dates of anything that keeps happening, and the page builds a stone stairway with a step
for each. Clap, and every step echoes. A habit comes back as a tone, a quickening as a chirp, and
bursts as a rattle. The sound is all synthesized in the page, and your dates stay in your browser.

    stet run --watch    # serves it at http://127.0.0.1:8080, with Node 22.15 or later
    stet prove          # proves the claims
    stet test           # runs the tests, which need Chromium
    stet release        # writes the site to site/dist

It's written in Stet, whose pages are experimental. It has only been tried in Chromium.

## Using it

- **Pick an example, or give your own dates** by typing, pasting or dropping a text file. They can
  be written as `2026-03-04`, `4 March 2026`, `Mar 4, 2026 at 6pm`, `3/4/26`, `March 2026`, a
  timestamp, a Unix time, or a file's name such as `Screenshot 2026-03-04 at 14.05.09.png`. The
  rest of a line is kept as a note.
- **Clap.** Each star is the pitch of the gap below it. Point at a step, or use the arrow keys, to
  see which event it is.
- **Compare** with the *evened* stairway, which has equal gaps, and the *shuffled* one, which has
  the same gaps in another order. The slider sets the scale of all three.
- **Test your ears** by picking the real stairway from two shuffles, or **save the sound** as a WAV.

## Where the brief was open

- "The exact list of gaps" in a shuffle is taken to mean the same gaps, each as many times, in any
  order. Gaps of zero are shuffled like the rest.
- "The typical gap" is the median of the gaps that aren't zero, or the longer of the middle two.
- Keeping that gap audible can make a lopsided list play for hours. Nothing is dropped or squeezed
  to prevent it. The page points out a silence of over ten seconds, and has a Stop button.

## A time, or a short date?

The text can't always tell them apart, so there's one rule. Three numbers are the time of the date
before them when all of these hold:

- That date has a day and a four-digit year, and no time yet.
- Only spaces, one underscore, one `T`, or the word "at" with any spaces around it come between.
- They're joined by two dots or by two hyphens. The first has one or two digits, and the others
  exactly two.
- They make a time that exists, as hours, minutes and seconds.

Such a time may have am or pm after it, and takes no time zone. It's never also a date, and has no
say in whether the list puts days or months first. Other numbers are read as a date if they look
like one.

The rule's limit is that `2026-03-04 09.03.26` is one event, at 09:03:26, even if 9 March was meant.
A comma or a tab between them makes it two.

## The rules, and what's proved

These are proved for every input, by the claims in site/src/rules and dates/reading.stet. A claim
covers the calls that return, and doesn't say that nothing panics.

- **Every event is one step and one echo.** A stairway has a step for each event that was read, at
  its exact distance from the first. Each step has one delay, in proportion to that distance and
  rounded down to an eighth of a sample.
- **Echoes add together.** Each sample that the mixer gives is exactly the sum of one clap for each
  delay, so simultaneous events add up.
- **A shuffle keeps every gap, and the span.** Evening keeps the span and the number of steps, and
  its gaps differ by a millisecond at most.
- **The typical gap is in hearing range.** It's a median of the listener's gaps that aren't zero,
  and at any scale that the page can have, it repeats from 20 to 20,000 times a second.
- **The three stairways share one scale,** so their echoes start and end together.
- **The blind test has one right door.** The others have the same gaps in a different order.

These are only tested:

- Finding the dates in the text, and reporting each line that gave none. Tests on generated lists
  check that the kind of space makes no difference, and that one date with its time is one event,
  at the time that's written.
- The last steps from the mixer to the speaker: adding the listener's clap, setting a loudness that
  doesn't clip, and sending the sound a second at a time. Page tests find the echoes in the samples
  that a fake speaker is given. No test hears a real one.
- That even steps ring at the stated pitch and quickening ones rise, and that shuffles are random.
- That the blind test's doors share a scale and a loudness, and its odds of luck.
- The names of the sounds, which are rules of thumb, and every figure, drawing and control.

## Other things that you might notice

- Times are read to the second. One with no zone is taken as it's written, so every day has 24
  hours. A month or a year counts from its first day. Month names are English.
- `a.m.` and `p.m.` mean what `am` and `pm` do, in either case and with or without the last dot.
- A no-break, narrow no-break or thin space (U+00A0, U+202F or U+2009) is read as a plain space,
  anywhere in a line. The text in the field stays as it was given.
- A year alone counts only in a list that has no fuller dates. Two-digit years run from 1969 to 2068.
- Whether `3/4/2026` is in March or April is settled by the list's other dates, or else by the
  browser's language. Every date on a line counts. The page has a choice for each of these.
- A stairway holds 10,000 events, which can take a second to build. A longer list is refused whole.
  A file can be up to 4 MB, and a saved sound up to a minute.
- The page picks the lowest note from A2 to A6 that fits the echo into half a second, or else A6.
  New dates go back to that choice.
- Far steps are as loud as near ones, and the first always answers 0.4 seconds after the clap. If
  echoes pile up, all three stairways are turned down together.
- If the browser holds the page up for over two seconds, as it may a hidden tab, the sound pauses
  and then goes on from where it was.
- The full moons were calculated, the states' dates are historical, and the other examples are invented.

## The code

In site/src, rules/ has the stairways and the sound, dates/ reads the text, and picture/ works out
the drawings. None of them has a var or a view. state/ has the vars, views/ has the markup, and
speaker.stet talks to Web Audio.

The page uses Stet's look, icons, dialog, toasts, shortcuts, uploads and code_view's field. It leaves
tabs, since the three cards have to play again when the chosen one is pressed, and arrow keys
shouldn't set them off. It leaves tooltips, since the steps are one path and not an element each,
and zoomable, since a press on the picture is a clap and the whole span is what's heard. It leaves
extra/undo, since a toast covers the one change that can lose a list.
