#!/usr/bin/env node
// Types days and lengths with Chromium's own keys, and times changes to the largest lists. A page
// test gives a field its whole value at once, and has no real clock.
import assert from "node:assert/strict"
import { runAtDesk } from "./support/desk.mjs"

// Coming from another control, the focus goes to the first part of a date.
async function type(desk, page, label, keys) {
  await desk.focus("Clap")
  await desk.focus(label)
  for (const key of keys) await page.press(key)
}

// A digit that set off a shortcut would have turned to another stairway.
async function expectCount(desk, count) {
  assert.equal(await desk.tally(), `${count} events`)
  assert.deepEqual(await desk.texts(".cards [aria-pressed=true] strong"), ["As it happened"])
}

const tuning = async (desk) => [await desk.value("Make it last"), ...(await desk.texts(".pitch"))]

// These are 4 MB of rows, thirty to a day.
const largest = Array.from({ length: 200_000 }, (_, i) => {
  const at = new Date(Date.UTC(2000, 0, 1 + Math.floor(i / 30), 12, 0, i % 30))
  return at.toISOString().slice(0, 19)
}).join("\n")

await runAtDesk({
  async "a day is given with the keys"(desk, edit, page) {
    console.log("  it can be typed and typed over, and its digits set off no shortcut")
    await type(desk, page, "From", "03032025")
    await expectCount(desk, "48 of 64")
    await type(desk, page, "From", "03030800")
    await expectCount(desk, "64 of 64")

    console.log("  one that's pasted at From doesn't replace the list")
    await desk.copy("2025-03-03")
    await edit("paste")
    await expectCount(desk, "64 of 64")

    console.log("  it can be erased a part at a time")
    await type(desk, page, "From", ["Backspace", "Tab", "Backspace", "Tab", "Backspace"])
    await expectCount(desk, "64")
  },

  async "on the largest list, a change is much quicker than opening it"(desk, _edit, page) {
    const opening = await desk.choose([largest])
    assert.ok((await desk.value("Dates")) === largest, "the file wasn't opened")
    for (const [field, values] of [
      ["From", ["2017-08-01", "2017-07-01", "2017-06-01"]],
      ["Count by", ["minute", "hour", "month"]],
    ]) {
      // The best of three is taken, since a busy machine can hold up any one.
      let best = Infinity
      for (const value of values) best = Math.min(best, await desk.set(field, value))
      assert.ok(best < opening / 4, `${field} took ${best} ms, and opening took ${opening} ms`)
      await expectCount(desk, "9,170 of 200,000")
    }

    console.log("  a length is fitted as quickly, and its digits set off no shortcut")
    await desk.set("Count by", "day")
    await type(desk, page, "Make it last", "2.3")
    assert.deepEqual(await tuning(desk), ["2.3", "D♯5 · 622 Hz"])

    // The stretch spans 305 days.
    let best = Infinity
    for (const [tenth, pitch] of [["2", "C♯3 · 139 Hz"], ["3", "133 Hz"], ["5", "122 Hz"]]) {
      const start = performance.now()
      for (const key of ["Backspace", tenth, "Enter"]) await page.press(key)
      assert.deepEqual(await tuning(desk), [`2.${tenth}`, pitch])
      best = Math.min(best, performance.now() - start)
      await expectCount(desk, "9,170 of 200,000")
    }

    assert.ok(best < opening / 4, `a length took ${best} ms, and opening took ${opening} ms`)
  },
})
