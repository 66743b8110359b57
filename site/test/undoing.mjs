#!/usr/bin/env node
// Undo and redo only take back or repeat edits to the list that's showing. The history is the
// browser's own, which a page test doesn't have.
import assert from "node:assert/strict"
import { runAtDesk } from "./support/desk.mjs"

const myThree = "2026-01-01\n2026-01-08\n2026-01-15"
const firstTwo = "2026-01-01\n2026-01-08"
const theTwo = "2027-05-05\n2027-06-06"

async function paste(desk, edit, text) {
  await desk.copy(text)
  await edit("paste")
}

async function startWithMyThree(desk, edit) {
  await desk.click("Your own dates")
  await paste(desk, edit, myThree)
}

async function deleteFrom(desk, edit, start) {
  await desk.selectFrom(start)
  await edit("deleteBackward")
}

async function expectOwnList(desk, page, dates) {
  for (const isReloaded of [false, true]) {
    if (isReloaded) await page.reload()
    await desk.click("Your own dates")
    assert.equal((await desk.shown()).dates, dates)
    assert.equal(await desk.earlierCount(), 0)
  }
}

const tests = {
  async "deleted dates don't come back in a file's list"(desk, edit, page) {
    await startWithMyThree(desk, edit)
    await deleteFrom(desk, edit, 0)
    await desk.choose([theTwo])
    for (const command of ["undo", "redo"]) {
      await edit(command)
      assert.equal((await desk.shown()).dates, theTwo)
    }
    await expectOwnList(desk, page, theTwo)
  },

  async "a deleted line doesn't come back in an example"(desk, edit, page) {
    await startWithMyThree(desk, edit)
    await deleteFrom(desk, edit, firstTwo.length)
    await desk.click("Swims")
    await edit("undo")
    assert.equal(await desk.tally(), "90 events")
    await expectOwnList(desk, page, firstTwo)
  },

  async "Ctrl+Z on an example doesn't put it in the place of one's own list"(desk, edit) {
    await desk.click("Your own dates")
    await paste(desk, edit, theTwo)
    await desk.click("Swims")
    await edit("undo")
    await desk.click("Your own dates")
    assert.equal((await desk.shown()).dates, theTwo)
  },

  async "dates that were pasted over don't join the new ones"(desk, edit, page) {
    await startWithMyThree(desk, edit)
    await desk.selectFrom(0)
    await paste(desk, edit, theTwo)
    await desk.click("Swims")
    await desk.click("Your own dates")
    await edit("undo")
    await expectOwnList(desk, page, theTwo)
  },

  async "a deleted line comes back at once"(desk, edit, page) {
    await startWithMyThree(desk, edit)
    await deleteFrom(desk, edit, firstTwo.length)
    await edit("undo")
    await expectOwnList(desk, page, myThree)
  },

  async "an edit can be undone after a press on the list that's already showing"(desk, edit, page) {
    await startWithMyThree(desk, edit)
    await deleteFrom(desk, edit, firstTwo.length)
    await desk.click("Your own dates")
    await edit("undo")
    await expectOwnList(desk, page, myThree)
  },

  async "typing goes on in its place as an example becomes one's own"(desk, edit, page) {
    await desk.click("Swims")
    const { dates } = await desk.shown()
    await desk.focus("Dates")
    await edit("moveToBeginningOfDocument")
    for (const key of "ab") await page.press(key)
    assert.equal((await desk.shown()).dates, `ab${dates}`)
    await edit("undo")
    await expectOwnList(desk, page, dates)
  },

  async "typing goes on at the end of a list that replaces an edited one"(desk, edit, page) {
    await startWithMyThree(desk, edit)
    for (const [arrive, dates] of [[desk.choose, [theTwo]], [desk.saveElsewhere, firstTwo]]) {
      await arrive(dates)
      await desk.shown()
      await page.press("x")
      assert.equal((await desk.shown()).dates, `${dates}x`)
    }
  },

  async "a new list doesn't draw the focus back to the field"(desk, edit, page) {
    await startWithMyThree(desk, edit)
    await desk.focus("Open a file")
    await desk.choose([theTwo])
    await page.press("x")
    assert.equal((await desk.shown()).dates, theTwo)
  },
}

// The browser's history is of edits to one's own list, so it can't be replayed on an example.
for (const edits of [[], ["deleteBackward"], ["undo", "redo"], ["paste", "undo"]]) {
  for (const commands of [["undo", "undo"], ["redo"], ["undo", "redo"]]) {
    const title = `after ${["paste", ...edits]}, ${commands} on an example changes nothing`
    tests[title] = async (desk, edit) => {
      await desk.click("Your own dates")
      await desk.copy(theTwo)
      for (const command of ["paste", ...edits]) await edit(command)
      const own = await desk.shown()
      await desk.click("Swims")
      const example = await desk.shown()
      for (const command of commands) await edit(command)
      assert.deepEqual(await desk.shown(), example)
      await desk.click("Your own dates")
      assert.deepEqual(await desk.shown(), own)
    }
  }
}

// This leaves the first two of my three, with a deletion, a paste and keys both to undo and to redo.
// Each paste is over part of one line, since Chromium can't undo one over several, on any page.
async function makeHistory(desk, edit, page) {
  await startWithMyThree(desk, edit)
  for (const kept of [firstTwo.length, 10]) {
    await desk.selectFrom(kept + 4)
    await paste(desk, edit, "pasted")
    await desk.selectFrom(kept + 2)
    for (const key of "22") await page.press(key)
    await deleteFrom(desk, edit, kept)
  }

  for (let step = 0; step < 3; step++) await edit("undo")
  assert.equal((await desk.shown()).dates, firstTwo)
}

const waysToAnotherList = {
  "a file": (desk) => desk.choose([theTwo]),
  "a file of the same text": (desk) => desk.choose([firstTwo]),
  "an example": (desk) => desk.click("Swims"),
  "Clear": (desk) => desk.click("Clear"),
  "another tab's list": (desk) => desk.saveElsewhere(theTwo),

  async "an example and back"(desk) {
    await desk.click("Swims")
    await desk.click("Your own dates")
  },

  async "a paste outside the field"(desk, edit) {
    await desk.focus("Full moons")
    await paste(desk, edit, theTwo)
  },

  async "a paste over an example"(desk, edit) {
    await desk.click("Swims")
    await desk.focus("Dates")
    await paste(desk, edit, theTwo)
  },

  async "Clear and its Undo"(desk) {
    await desk.click("Clear")
    await desk.click("Undo")
  },

  async "Bring back"(desk, edit) {
    await desk.choose([theTwo])
    await deleteFrom(desk, edit, 5)
    await desk.click("Bring back")
  },
}

// However a list came to be shown, there's nothing in it to take back or repeat until it's edited,
// and then there's just that edit.
for (const [way, showAnother] of Object.entries(waysToAnotherList)) {
  tests[`after ${way}, only new edits are undone and redone`] = async (desk, edit, page) => {
    const state = async () => [await desk.shown(), await desk.saved()]
    const expectAfterEach = async (command, expected) => {
      for (let step = 0; step < 4; step++) {
        await edit(command)
        assert.deepEqual(await state(), expected)
      }
    }

    await makeHistory(desk, edit, page)
    await showAnother(desk, edit)
    const arrived = await state()
    for (const place of ["Open a file", "Dates"]) {
      await desk.focus(place)
      for (const command of ["redo", "undo", "redo"]) await expectAfterEach(command, arrived)
    }

    await edit("moveToBeginningOfDocument")
    await page.press("x")
    const edited = await state()
    assert.equal(edited[0].dates, `x${arrived[0].dates}`)
    for (let step = 0; step < 4; step++) await edit("undo")
    assert.deepEqual(await desk.shown(), arrived[0])
    await expectAfterEach("redo", edited)
  }
}

await runAtDesk(tests)
