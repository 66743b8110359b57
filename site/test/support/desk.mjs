// What the scripts that edit the dates can do in the page, and see of it.
import { withSite } from "./chromium.mjs"

// This runs in the page, before the page's own script.
function setUpDesk() {
  const settle = () => new Promise((resolve) => requestAnimationFrame(() => setTimeout(resolve)))
  const field = () => document.querySelector("#dates")
  const button = (label) =>
    [...document.querySelectorAll("button")].find((it) => it.textContent.trim() === label)

  // A file is read in the background, so this lets a test wait for that.
  const reads = []
  for (const name of ["arrayBuffer", "text"]) {
    const read = Blob.prototype[name]
    Blob.prototype[name] = function () {
      reads.push(read.call(this))
      return reads.at(-1)
    }
  }

  window.desk = {
    async click(label) {
      while (!button(label)) await settle()
      button(label).click()
      await settle()
    },

    focus: (label) => (label === "Dates" ? field() : button(label)).focus(),

    // Selects the field's text from this place to its end.
    selectFrom(start) {
      field().focus()
      field().setSelectionRange(start, field().value.length)
    },

    // A spreadsheet copies its cells both as text and as a picture.
    async copy(text, { hasPicture }) {
      const canvas = new OffscreenCanvas(1, 1)
      canvas.getContext("2d")
      const picture = hasPicture ? { "image/png": await canvas.convertToBlob() } : {}
      await navigator.clipboard.write([new ClipboardItem({ "text/plain": text, ...picture })])
    },

    // Picks a file for each text in the chooser, or only the first if it takes no more.
    async choose(texts) {
      const chooser = document.querySelector("input[type=file]")
      const chosen = new DataTransfer()
      for (const text of chooser.multiple ? texts : texts.slice(0, 1)) {
        chosen.items.add(new File([text], "dates.txt"))
      }
      chooser.files = chosen.files
      chooser.dispatchEvent(new Event("change", { bubbles: true }))
      for (const _ of texts) await this.shown()
    },

    // A frame's storage is the page's, and the page hears of its changes as it does another tab's.
    async saveElsewhere(text) {
      const { localStorage } = document.body.appendChild(document.createElement("iframe")).contentWindow
      const heard = new Promise((resolve) => addEventListener("storage", resolve))
      localStorage["own-list"] = JSON.stringify({ ...JSON.parse(localStorage["own-list"]), text })
      await heard
    },

    async shown() {
      await settle()
      await Promise.all(reads)
      await settle()
      return { dates: field().value, hasError: !!document.querySelector("[data-kind=error]") }
    },

    async tally() {
      await settle()
      return document.querySelector(".tally").innerText
    },

    texts: (selector) => [...document.querySelectorAll(selector)].map((it) => it.textContent),

    saved: () => ({ ...localStorage }),

    earlierCount: () => Object.keys(localStorage).filter((key) => key.includes("earlier")).length,
  }
}

// Runs each test in a page of its own, which has nothing saved.
export async function runAtDesk(tests) {
  await withSite(process.env.SITE, async (open) => {
    for (const [title, test] of Object.entries(tests)) {
      // Each call of this desk is passed on to the one in the page.
      const inPage = await open(setUpDesk)
      const call = (name, args) => window.desk[name](...args)
      const desk = new Proxy({}, { get: (_, name) => (...args) => inPage(call, name, args) })

      console.log(title)
      await test(desk, inPage.edit, inPage)
    }
  })
}
