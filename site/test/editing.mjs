#!/usr/bin/env node
// Pastes from a real clipboard, and uses the file chooser. A page test can't paste a file or a
// picture, or choose several files.
import assert from "node:assert/strict"
import { runAtDesk } from "./support/desk.mjs"

const cells = "2026-03-04\n2026-03-09"

const tests = {
  async "a spreadsheet's cells can be pasted into one's own list"(desk, edit) {
    await desk.click("Your own dates")
    await desk.copy(cells, { hasPicture: true })
    await edit("paste")
    assert.deepEqual(await desk.shown(), { dates: cells, hasError: false })
  },

  async "Open a file takes several, and choosing none changes nothing"(desk) {
    await desk.click("Your own dates")
    await desk.choose(cells.split("\n"))
    assert.deepEqual(await desk.shown(), { dates: cells, hasError: false })
    await desk.choose([])
    assert.deepEqual(await desk.shown(), { dates: cells, hasError: false })
  },
}

// Wherever the focus is, a paste gives the text that was copied, whatever was copied beside it.
for (const list of ["Your own dates", "Swims"]) {
  for (const place of ["Dates", "Open a file", "Full moons"]) {
    for (const hasPicture of [false, true]) {
      const copied = hasPicture ? "text with a picture" : "text"
      tests[`${copied} is pasted at ${place}, over ${list}`] = async (desk, edit) => {
        await desk.click(list)
        await desk.focus(place)
        await desk.copy(cells, { hasPicture })
        await edit("paste")
        assert.deepEqual(await desk.shown(), { dates: cells, hasError: false })
      }
    }
  }
}

await runAtDesk(tests)
