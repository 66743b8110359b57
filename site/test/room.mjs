#!/usr/bin/env node
// Opens the largest files, in Chromium's own storage. A page test's storage is either full or
// boundless, so it can't show that a list is moved without needing room for two of it.
import assert from "node:assert/strict"
import { withSite } from "./support/chromium.mjs"

// This runs in the page, before the page's own script.
function setUpDesk() {
  const settle = () => new Promise((resolve) => requestAnimationFrame(() => setTimeout(resolve)))
  const field = () => document.querySelector("#dates")
  const rows = () => [...document.querySelectorAll(".earlier li")]
  const name = (text) => text.trim().split(/\s/, 1)[0]
  const until = async (isDone) => {
    while (!isDone()) await settle()
  }

  window.desk = {
    // Opens two files of `size` bytes in all. Each has a thousand rows, which start with `title`.
    async open(title, size) {
      const half = `${`${title} 2026-03-04 6-7pm `.padEnd(size / 2000 - 1, "x")}\n`.repeat(1000)
      const chosen = new DataTransfer()
      for (const file of ["a.txt", "b.txt"]) chosen.items.add(new File([half], file))
      await until(field)
      const chooser = document.querySelector("input[type=file]")
      chooser.files = chosen.files
      chooser.dispatchEvent(new Event("change", { bubbles: true }))
      await until(() => field().value === half + half)
    },

    async press(title, label) {
      const row = rows().find((it) => name(it.innerText) === title)
      const buttons = [...row.querySelectorAll("button")]
      buttons.find((it) => it.textContent.trim() === label).click()
      await settle()
    },

    async shown() {
      await until(field)
      const mark = (row) => (row.querySelector(".warning") ? " (not saved)" : "")
      const earlier = rows().map((row) => name(row.innerText) + mark(row))
      return { own: `${name(field().value)} ${field().value.length}`, earlier }
    },
  }
}

await withSite(process.env.SITE, async (open) => {
  const inPage = await open(setUpDesk)
  const call = (name, args) => window.desk[name](...args)
  const desk = new Proxy({}, { get: (_, name) => (...args) => inPage(call, name, args) })
  const expectShown = async (own, earlier) => assert.deepEqual(await desk.shown(), { own, earlier })

  console.log("the largest list is kept, and brought back, where there's room for only one of it")
  await desk.open("Large", 4_000_000)
  await desk.open("Small", 60_000)
  await expectShown("Small 60000", ["Large"])
  await desk.press("Large", "Bring back")
  await inPage.reload()
  await expectShown("Large 4000000", ["Small"])

  console.log("a list that there's no room for can be brought back, and the others stay saved")
  await desk.open("Other", 4_000_000)
  await expectShown("Other 4000000", ["Large (not saved)", "Small"])
  await desk.press("Large", "Bring back")
  await expectShown("Large 4000000", ["Other (not saved)", "Small"])
  await inPage.reload()
  await expectShown("Large 4000000", ["Small"])

  console.log("Forget makes room for one's own list")
  await desk.press("Small", "Bring back")
  await desk.open("Other", 2_000_000)
  await expectShown("Other 2000000", ["Small", "Large"])
  await desk.press("Large", "Forget")
  await inPage.reload()
  await expectShown("Other 2000000", ["Small"])
})
