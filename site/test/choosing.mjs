#!/usr/bin/env node
// Types days and lengths with Chromium's own keys, and times changes to the largest lists. A page
// test gives a field its whole value at once, and has no real clock.
import assert from "node:assert/strict"
import { withSite } from "./support/chromium.mjs"

// This runs in the page, before the page's own script.
function setUpDesk() {
  const settle = () => new Promise((resolve) => requestAnimationFrame(() => setTimeout(resolve)))
  const find = (selector) => document.querySelector(selector)
  const until = async (isDone) => {
    while (!isDone()) await settle()
  }

  const timed = async (work) => {
    const start = performance.now()
    await work()
    await settle()
    return performance.now() - start
  }

  window.desk = {
    // This goes to the first part of a date.
    async focus(selector) {
      await until(() => find(selector))
      find(".clap").focus()
      find(selector).focus()
    },

    copy: (text) => navigator.clipboard.writeText(text),

    // Opens 4 MB of rows, thirty to a day, and tells how long that took.
    async open(rows) {
      const text = Array.from({ length: rows }, (_, i) => {
        const at = new Date(Date.UTC(2000, 0, 1 + Math.floor(i / 30), 12, 0, i % 30))
        return at.toISOString().slice(0, 19).padEnd(4_000_000 / rows - 1, " x")
      }).join("\n")

      const chosen = new DataTransfer()
      chosen.items.add(new File([text], "dates.txt"))
      await until(() => find("#dates"))
      return timed(async () => {
        find("input[type=file]").files = chosen.files
        find("input[type=file]").dispatchEvent(new Event("change", { bubbles: true }))
        await until(() => find("#dates").value === text)
      })
    },

    // Sets a field, and tells how long that took.
    set: (selector, value) =>
      timed(() => {
        find(selector).value = value
        find(selector).dispatchEvent(new Event("change", { bubbles: true }))
      }),

    async tuning() {
      await settle()
      return [find("#length").value, find(".pitch").innerText]
    },

    async shown() {
      await settle()
      return `${find(".tally").innerText}, ${find(".cards [aria-pressed=true] strong").innerText}`
    },
  }
}

const [unit, from] = [".choosing select", ".choosing input"]

await withSite(process.env.SITE, async (open) => {
  const inPage = await open(setUpDesk)
  const call = (name, args) => window.desk[name](...args)
  const desk = new Proxy({}, { get: (_, name) => (...args) => inPage(call, name, args) })
  const expectCount = async (count) =>
    assert.equal(await desk.shown(), `${count} events, As it happened`)

  const type = async (selector, keys) => {
    await desk.focus(selector)
    for (const key of keys) await inPage.press(key)
  }

  console.log("a day can be typed and typed over, and its digits set off no shortcut")
  await type(from, "03032025")
  await expectCount("48 of 64")
  await type(from, "03030800")
  await expectCount("64 of 64")

  console.log("a day that's pasted at From doesn't replace the list")
  await desk.copy("2025-03-03")
  await inPage.edit("paste")
  await expectCount("64 of 64")

  console.log("a day can be erased a part at a time")
  await type(from, ["Backspace", "Tab", "Backspace", "Tab", "Backspace"])
  await expectCount("64")

  console.log("on the largest list, a change is much quicker than opening it")
  const opening = await desk.open(200_000)
  for (const [field, values] of [
    [from, ["2017-08-01", "2017-07-01", "2017-06-01"]],
    [unit, ["minute", "hour", "month"]],
  ]) {
    // The best of three is taken, since a busy machine can hold up any one.
    let best = Infinity
    for (const value of values) best = Math.min(best, await desk.set(field, value))
    assert.ok(best < opening / 4, `${field} took ${best} ms, and opening took ${opening} ms`)
    await expectCount("9,170 of 200,000")
  }

  console.log("a length is fitted as quickly, and its digits set off no shortcut")
  await desk.set(unit, "day")
  await type("#length", "2.3")
  assert.deepEqual(await desk.tuning(), ["2.3", "D♯5 · 622 Hz"])

  // The stretch spans 305 days.
  let best = Infinity
  for (const [tenth, pitch] of [["2", "C♯3 · 139 Hz"], ["3", "133 Hz"], ["5", "122 Hz"]]) {
    const start = performance.now()
    for (const key of ["Backspace", tenth, "Enter"]) await inPage.press(key)
    assert.deepEqual(await desk.tuning(), [`2.${tenth}`, pitch])
    best = Math.min(best, performance.now() - start)
    await expectCount("9,170 of 200,000")
  }

  assert.ok(best < opening / 4, `a length took ${best} ms, and opening took ${opening} ms`)
})
