#!/usr/bin/env node
// Records what comes out of Web Audio in Chromium, and compares it with the saved WAV, sample by
// sample. Page tests stop short of this, since they put a fake in BrowserSpeaker's place.
import assert from "node:assert/strict"
import { runTests } from "./support/chromium.mjs"
import { setUpStudio } from "./support/studio.mjs"

const rate = 48_000

// These gaps grow from 20 hours to 28, and ring without a break for six seconds at A2. So no two
// seconds are alike, and there's sound at every seam.
const hoursAt = (i) => 20 * i + (i * i) / 165
const dates = Array.from({ length: 660 }, (_, i) => new Date(hoursAt(i) * 3_600_000).toISOString())
const a2 = 24

// Expects that the recording has just these pieces, and is silent everywhere else.
function expectRecording(recorded, pieces) {
  const wanted = new Array(recorded.length).fill(0)
  for (const { at, samples } of pieces) samples.forEach((sample, i) => (wanted[at + i] = sample))
  assert.equal(wanted.length, recorded.length, "the recording is too short")

  // Stet and JavaScript round a half differently.
  const wrong = wanted.findIndex((sample, i) => Math.abs(sample - recorded[i]) > 1)
  assert.equal(wrong, -1, `at ${wrong / rate} s it's ${recorded[wrong]}, and not ${wanted[wrong]}`)
}

// The audio thread is given this many samples of notice.
const notice = 2048

const tests = {
  async "each second is played once, straight after the one before"(studio, sound) {
    await studio.click("Clap")
    await studio.wait(8000)
    expectRecording(await studio.recorded(), [{ at: notice, samples: sound }])
  },

  async "Stop silences what's playing, and the seconds that are waiting"(studio, sound) {
    await studio.click("Clap")
    await studio.wait(1480)
    const stopped = await studio.click("Stop")
    await studio.wait(3000)
    expectRecording(await studio.recorded(), [
      { at: notice, samples: sound.slice(0, stopped - notice) },
    ])
  },

  async "a second clap cuts off the first, and is played whole"(studio, sound) {
    await studio.click("Clap")
    await studio.wait(2520)
    const again = await studio.click("Clap")
    await studio.wait(8000)
    expectRecording(await studio.recorded(), [
      { at: notice, samples: sound.slice(0, again - notice) },
      { at: again + notice, samples: sound },
    ])
  },

  async "timers that are a second late, as a hidden tab's are, leave no gap"(studio, sound) {
    await studio.click("Clap")
    for (let second = 0; second < 8; second++) {
      await studio.wait(1080, { isStalled: true })
      await studio.wait(40)
    }

    expectRecording(await studio.recorded(), [{ at: notice, samples: sound }])
  },

  async "after a long stall the sound goes on from where it ran out"(studio, sound) {
    await studio.click("Clap")
    await studio.wait(4960, { isStalled: true })
    await studio.wait(8000)
    expectRecording(await studio.recorded(), [
      { at: notice, samples: sound.slice(0, 3 * rate) },
      { at: 5 * rate + notice, samples: sound.slice(3 * rate) },
    ])
  },

  async "a stall doesn't let the next stairway cut this one short"(studio, sound) {
    await studio.click("Hear all three")
    await studio.wait(4960, { isStalled: true })
    await studio.wait(4000)
    const stopped = await studio.click("Stop")
    assert.ok(stopped > 2 * rate + notice + sound.length)
    expectRecording(await studio.recorded(), [
      { at: notice, samples: sound.slice(0, 3 * rate) },
      { at: 5 * rate + notice, samples: sound.slice(3 * rate) },
    ])
  },

  async "after a stall the seconds that are left aren't all made at once"(studio) {
    await studio.click("Clap")
    await studio.wait(8000, { isStalled: true })
    await studio.wait(40)
    assert.equal(Math.floor(await studio.furthestAhead()), 2)
  },

  async "after a stall the stairs are still lit while the sound goes on"(studio) {
    await studio.click("Clap")
    await studio.wait(8000, { isStalled: true })
    await studio.wait(1000)
    assert.notEqual(await studio.lit(), null)
  },
}

// However long a stall is, the page keeps step with what's heard, and stays just ahead of it.
for (const before of [0, 1480]) {
  for (const stall of [1000, 3520, 4960, 9000]) {
    const title = `the page keeps step after a stall of ${stall} ms at ${before}`
    tests[title] = async (studio, sound) => {
      await studio.click("Clap")
      await studio.wait(before)
      await studio.wait(stall, { isStalled: true })
      await studio.wait(1000)

      // The speaker had the second that was playing, and two more.
      const heard = Math.min((before + stall) / 1000, Math.floor(before / 1000) + 3) + 1
      const shown = 0.4 + (await studio.lit()) * (sound.length / rate - 0.4)
      assert.ok(Math.abs(shown - heard) < 0.1, `${shown} s are shown, and ${heard} s heard`)
      assert.ok((await studio.furthestAhead()) < 2.1, "the sound was made too far ahead")
    }
  }
}

await runTests(tests, setUpStudio, async (test, studio) => {
  await studio.paste(dates.join("\n"))
  await studio.tune(a2)
  const sound = await studio.saved()
  assert.equal(Math.ceil(sound.length / rate), 7)
  await test(studio, sound)
})
