#!/usr/bin/env node
// Opens the largest files, in Chromium's own storage. A page test's storage is either full or
// boundless, so it can't show that a list is moved without needing room for two of it.
import assert from "node:assert/strict"
import { runAtDesk } from "./support/desk.mjs"

// Opens two files of `size` bytes in all. Each has a thousand rows, which start with `title`.
async function openFiles(desk, title, size) {
  const half = `${`${title} 2026-03-04 6-7pm `.padEnd(size / 2000 - 1, "x")}\n`.repeat(1000)
  await desk.choose([half, half])
  assert.ok((await desk.value("Dates")) === half + half, `${title} wasn't opened`)
}

// One's own list is given by its title and size, and each earlier one by its title.
async function expectLists(desk, own, earlier) {
  const title = (text) => text.trim().split(/\s/, 1)[0]
  const mark = (row) => (row.includes("Not saved.") ? " (not saved)" : "")
  const dates = await desk.value("Dates")
  const rows = await desk.texts(".earlier li")
  assert.equal(`${title(dates)} ${dates.length}`, own)
  assert.deepEqual(rows.map((row) => title(row) + mark(row)), earlier)
}

await runAtDesk({
  async "large lists share the browser's room"(desk, _edit, page) {
    console.log("  the largest list is kept, and brought back, with room for only one of it")
    await openFiles(desk, "Large", 4_000_000)
    await openFiles(desk, "Small", 60_000)
    await expectLists(desk, "Small 60000", ["Large"])
    await desk.clickBeside("Large", "Bring back")
    await page.reload()
    await expectLists(desk, "Large 4000000", ["Small"])

    console.log("  a list that there's no room for can be brought back, and the others stay saved")
    await openFiles(desk, "Other", 4_000_000)
    await expectLists(desk, "Other 4000000", ["Large (not saved)", "Small"])
    await desk.clickBeside("Large", "Bring back")
    await expectLists(desk, "Large 4000000", ["Other (not saved)", "Small"])
    await page.reload()
    await expectLists(desk, "Large 4000000", ["Small"])

    console.log("  Forget makes room for one's own list")
    await desk.clickBeside("Small", "Bring back")
    await openFiles(desk, "Other", 2_000_000)
    await expectLists(desk, "Other 2000000", ["Small", "Large"])
    await desk.clickBeside("Large", "Forget")
    await page.reload()
    await expectLists(desk, "Other 2000000", ["Small"])
  },
})
