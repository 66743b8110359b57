#!/usr/bin/env node
// Gives the page Chromium's own editing commands, with a real clipboard. A page test can't paste a
// file or a picture, or choose several files.
import assert from "node:assert/strict"
import { withSite } from "./support/chromium.mjs"

// This runs in the page, before the page's own script.
function setUpDesk() {
  const settle = () => new Promise((resolve) => requestAnimationFrame(() => setTimeout(resolve)))
  const field = () => document.querySelector("#dates")
  const button = (label) =>
    [...document.querySelectorAll("button")].find((it) => it.textContent.trim() === label)

  // A file is read in the background, so this lets a test wait for that.
  const reads = []
  for (const name of ["arrayBuffer", "text"]) {
    const read = Blob.prototype[name]
    Blob.prototype[name] = function () {
      reads.push(read.call(this))
      return reads.at(-1)
    }
  }

  window.desk = {
    async click(label) {
      while (!button(label)) await settle()
      button(label).click()
      await settle()
    },

    focus: (label) => (label === "Dates" ? field() : button(label)).focus(),

    // A spreadsheet copies its cells both as text and as a picture.
    async copy(text, { hasPicture }) {
      const canvas = new OffscreenCanvas(1, 1)
      canvas.getContext("2d")
      const picture = hasPicture ? { "image/png": await canvas.convertToBlob() } : {}
      await navigator.clipboard.write([new ClipboardItem({ "text/plain": text, ...picture })])
    },

    // Picks a file for each text in the chooser, or only the first if it takes no more.
    async choose(texts) {
      const chooser = document.querySelector("input[type=file]")
      const chosen = new DataTransfer()
      for (const text of chooser.multiple ? texts : texts.slice(0, 1)) {
        chosen.items.add(new File([text], "dates.txt"))
      }
      chooser.files = chosen.files
      chooser.dispatchEvent(new Event("change", { bubbles: true }))
      for (const _ of texts) await this.shown()
    },

    async shown() {
      await settle()
      await Promise.all(reads)
      await settle()
      return { dates: field().value, hasError: !!document.querySelector("[data-kind=error]") }
    },
  }
}

const cells = "2026-03-04\n2026-03-09"

const tests = {
  async "a spreadsheet's cells can be pasted into one's own list"(desk, edit) {
    await desk.click("Your own dates")
    await desk.copy(cells, { hasPicture: true })
    await edit("paste")
    assert.deepEqual(await desk.shown(), { dates: cells, hasError: false })
  },

  async "Open a file takes several, and choosing none changes nothing"(desk) {
    await desk.click("Your own dates")
    await desk.choose(cells.split("\n"))
    assert.deepEqual(await desk.shown(), { dates: cells, hasError: false })
    await desk.choose([])
    assert.deepEqual(await desk.shown(), { dates: cells, hasError: false })
  },

  async "Ctrl+Z on an example doesn't put it in the place of one's own list"(desk, edit) {
    await desk.click("Your own dates")
    await desk.copy(cells, { hasPicture: false })
    await edit("paste")
    await desk.click("Swims")
    await edit("undo")
    await desk.click("Your own dates")
    assert.equal((await desk.shown()).dates, cells)
  },
}

// Wherever the focus is, a paste gives the text that was copied, whatever was copied beside it.
for (const list of ["Your own dates", "Swims"]) {
  for (const place of ["Dates", "Open a file", "Full moons"]) {
    for (const hasPicture of [false, true]) {
      const copied = hasPicture ? "text with a picture" : "text"
      tests[`${copied} is pasted at ${place}, over ${list}`] = async (desk, edit) => {
        await desk.click(list)
        await desk.focus(place)
        await desk.copy(cells, { hasPicture })
        await edit("paste")
        assert.deepEqual(await desk.shown(), { dates: cells, hasError: false })
      }
    }
  }
}

// The browser's history is of edits to one's own list, so it can't be replayed on an example.
for (const edits of [[], ["deleteBackward"], ["undo", "redo"], ["paste", "undo"]]) {
  for (const commands of [["undo", "undo"], ["redo"], ["undo", "redo"]]) {
    const title = `after ${["paste", ...edits]}, ${commands} on an example changes nothing`
    tests[title] = async (desk, edit) => {
      await desk.click("Your own dates")
      await desk.copy(cells, { hasPicture: false })
      for (const command of ["paste", ...edits]) await edit(command)
      const own = await desk.shown()
      await desk.click("Swims")
      const example = await desk.shown()
      for (const command of commands) await edit(command)
      assert.deepEqual(await desk.shown(), example)
      await desk.click("Your own dates")
      assert.deepEqual(await desk.shown(), own)
    }
  }
}

await withSite(process.env.SITE, async (open) => {
  for (const [title, test] of Object.entries(tests)) {
    // Each call of this desk is passed on to the one in the page.
    const inPage = await open(setUpDesk)
    const call = (name, args) => window.desk[name](...args)
    const desk = new Proxy({}, { get: (_, name) => (...args) => inPage(call, name, args) })

    console.log(title)
    await test(desk, inPage.edit)
  }
})
