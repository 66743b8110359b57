#!/usr/bin/env node
// Undo and redo only take back or repeat edits to the list that's showing. The history is the
// browser's own, which a page test doesn't have.
import assert from "node:assert/strict"
import { runAtDesk } from "./support/desk.mjs"

const myThree = "2026-01-01\n2026-01-08\n2026-01-15"
const firstTwo = "2026-01-01\n2026-01-08"
const theTwo = "2027-05-05\n2027-06-06"

async function paste(desk, edit, text) {
  await desk.copy(text, { hasPicture: false })
  await edit("paste")
}

async function startWithMyThree(desk, edit) {
  await desk.click("Your own dates")
  await paste(desk, edit, myThree)
}

async function deleteFrom(desk, edit, start) {
  await desk.selectFrom(start)
  await edit("deleteBackward")
}

async function expectOwnList(desk, page, dates) {
  for (const isReloaded of [false, true]) {
    if (isReloaded) await page.reload()
    await desk.click("Your own dates")
    assert.equal((await desk.shown()).dates, dates)
    assert.equal(await desk.earlierCount(), 0)
  }
}

const tests = {
  async "deleted dates don't come back in a file's list"(desk, edit, page) {
    await startWithMyThree(desk, edit)
    await deleteFrom(desk, edit, 0)
    await desk.choose([theTwo])
    for (const command of ["undo", "redo"]) {
      await edit(command)
      assert.equal((await desk.shown()).dates, theTwo)
    }
    await expectOwnList(desk, page, theTwo)
  },

  async "a deleted line doesn't come back in an example"(desk, edit, page) {
    await startWithMyThree(desk, edit)
    await deleteFrom(desk, edit, firstTwo.length)
    await desk.click("Swims")
    await edit("undo")
    assert.equal(await desk.tally(), "90 events")
    await expectOwnList(desk, page, firstTwo)
  },

  async "dates that were pasted over don't join the new ones"(desk, edit, page) {
    await startWithMyThree(desk, edit)
    await desk.selectFrom(0)
    await paste(desk, edit, theTwo)
    await desk.click("Swims")
    await desk.click("Your own dates")
    await edit("undo")
    await expectOwnList(desk, page, theTwo)
  },

  async "a deleted line comes back at once"(desk, edit, page) {
    await startWithMyThree(desk, edit)
    await deleteFrom(desk, edit, firstTwo.length)
    await edit("undo")
    await expectOwnList(desk, page, myThree)
  },
}

await runAtDesk(tests)
