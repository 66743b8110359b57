// What the scripts that give dates and choices can do in the page, and see of it.
import { runTests } from "./chromium.mjs"

// This runs in the page, before the page's own script.
function setUpDesk() {
  const find = (selector) => document.querySelector(selector)
  const findAll = (selector) => [...document.querySelectorAll(selector)]
  const nextFrame = () => new Promise((resolve) => requestAnimationFrame(() => setTimeout(resolve)))

  // A file is read in the background, so this lets a test wait for that.
  const reads = []
  for (const name of ["arrayBuffer", "text"]) {
    const read = Blob.prototype[name]
    Blob.prototype[name] = function () {
      reads.push(read.call(this))
      return reads.at(-1)
    }
  }

  // Waits until the page has drawn what was last done to it.
  async function settle() {
    while (!find("#dates")) await nextFrame()
    await nextFrame()
    while (reads.length > 0) await reads.shift().then(nextFrame)
  }

  // Tells how many milliseconds it takes until some work has been drawn.
  async function timed(work) {
    const start = performance.now()
    work()
    await settle()
    return performance.now() - start
  }

  const fields = {
    "Dates": "#dates",
    "Count by": ".choosing select",
    "From": ".choosing input",
    "Make it last": "#length",
  }

  const button = (label, within = document) =>
    [...within.querySelectorAll("button")].find((it) => it.textContent.trim() === label)

  // Waits for the field or the button that has this label.
  async function control(label) {
    const found = () => (label in fields ? find(fields[label]) : button(label))
    while (!found()) await nextFrame()
    return found()
  }

  const change = (field) => field.dispatchEvent(new Event("change", { bubbles: true }))

  return {
    async click(label) {
      const found = await control(label)
      found.click()
      await settle()
    },

    // Clicks a button of the earlier list whose first word is `title`.
    async clickBeside(title, label) {
      const row = findAll(".earlier li").find((it) => it.innerText.trim().startsWith(`${title} `))
      button(label, row).click()
      await settle()
    },

    focus: async (label) => (await control(label)).focus(),

    // Selects the dates' text from this place to its end.
    async selectFrom(start) {
      const field = await control("Dates")
      field.focus()
      field.setSelectionRange(start, field.value.length)
    },

    // Sets a field, and tells how long that took.
    async set(label, value) {
      const field = await control(label)
      return timed(() => {
        field.value = value
        change(field)
      })
    },

    // A spreadsheet copies its cells both as text and as a picture.
    async copy(text, { hasPicture = false } = {}) {
      const canvas = new OffscreenCanvas(1, 1)
      canvas.getContext("2d")
      const picture = hasPicture ? { "image/png": await canvas.convertToBlob() } : {}
      await navigator.clipboard.write([new ClipboardItem({ "text/plain": text, ...picture })])
    },

    // Picks a file for each text in the chooser, or only the first if it takes no more, and tells
    // how long they took to open.
    async choose(texts) {
      await settle()
      const chooser = find("input[type=file]")
      const chosen = new DataTransfer()
      for (const text of chooser.multiple ? texts : texts.slice(0, 1)) {
        chosen.items.add(new File([text], "dates.txt"))
      }

      return timed(() => {
        chooser.files = chosen.files
        change(chooser)
      })
    },

    // A frame's storage is the page's, and the page hears of its changes as it does another tab's.
    async saveElsewhere(text) {
      const frame = document.body.appendChild(document.createElement("iframe"))
      const { localStorage } = frame.contentWindow
      const heard = new Promise((resolve) => addEventListener("storage", resolve))
      localStorage["own-list"] = JSON.stringify({ ...JSON.parse(localStorage["own-list"]), text })
      await heard
    },

    // This waits a frame longer than the others, since it's often expected not to have changed.
    async shown() {
      await settle()
      return { dates: await this.value("Dates"), hasError: !!find("[data-kind=error]") }
    },

    async value(label) {
      await settle()
      return (await control(label)).value
    },

    async texts(selector) {
      await settle()
      return findAll(selector).map((it) => it.textContent)
    },

    async tally() {
      await settle()
      return find(".tally").innerText
    },

    saved: () => ({ ...localStorage }),

    earlierCount: () => Object.keys(localStorage).filter((key) => key.includes("earlier")).length,
  }
}

export const runAtDesk = (tests) =>
  runTests(tests, setUpDesk, (test, desk, page) => test(desk, page.edit, page))
