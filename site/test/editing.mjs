#!/usr/bin/env node
// Gives the page Chromium's own editing commands, with a real clipboard. A page test can't paste a
// file or a picture, or choose several files.
import assert from "node:assert/strict"
import { runAtDesk } from "./support/desk.mjs"

const cells = "2026-03-04\n2026-03-09"

const tests = {
  async "a spreadsheet's cells can be pasted into one's own list"(desk, edit) {
    await desk.click("Your own dates")
    await desk.copy(cells, { hasPicture: true })
    await edit("paste")
    assert.deepEqual(await desk.shown(), { dates: cells, hasError: false })
  },

  async "Open a file takes several, and choosing none changes nothing"(desk) {
    await desk.click("Your own dates")
    await desk.choose(cells.split("\n"))
    assert.deepEqual(await desk.shown(), { dates: cells, hasError: false })
    await desk.choose([])
    assert.deepEqual(await desk.shown(), { dates: cells, hasError: false })
  },

  async "Ctrl+Z on an example doesn't put it in the place of one's own list"(desk, edit) {
    await desk.click("Your own dates")
    await desk.copy(cells, { hasPicture: false })
    await edit("paste")
    await desk.click("Swims")
    await edit("undo")
    await desk.click("Your own dates")
    assert.equal((await desk.shown()).dates, cells)
  },
}

// Wherever the focus is, a paste gives the text that was copied, whatever was copied beside it.
for (const list of ["Your own dates", "Swims"]) {
  for (const place of ["Dates", "Open a file", "Full moons"]) {
    for (const hasPicture of [false, true]) {
      const copied = hasPicture ? "text with a picture" : "text"
      tests[`${copied} is pasted at ${place}, over ${list}`] = async (desk, edit) => {
        await desk.click(list)
        await desk.focus(place)
        await desk.copy(cells, { hasPicture })
        await edit("paste")
        assert.deepEqual(await desk.shown(), { dates: cells, hasError: false })
      }
    }
  }
}

// The browser's history is of edits to one's own list, so it can't be replayed on an example.
for (const edits of [[], ["deleteBackward"], ["undo", "redo"], ["paste", "undo"]]) {
  for (const commands of [["undo", "undo"], ["redo"], ["undo", "redo"]]) {
    const title = `after ${["paste", ...edits]}, ${commands} on an example changes nothing`
    tests[title] = async (desk, edit) => {
      await desk.click("Your own dates")
      await desk.copy(cells, { hasPicture: false })
      for (const command of ["paste", ...edits]) await edit(command)
      const own = await desk.shown()
      await desk.click("Swims")
      const example = await desk.shown()
      for (const command of commands) await edit(command)
      assert.deepEqual(await desk.shown(), example)
      await desk.click("Your own dates")
      assert.deepEqual(await desk.shown(), own)
    }
  }
}

await runAtDesk(tests)
