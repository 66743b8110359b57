// This runs in the page, before the page's own script. Web Audio renders into a recording in place
// of a loudspeaker, and time passes only when a test says so, so a slow machine changes nothing.
export function setUpStudio() {
  const rate = 48_000
  const recordedSeconds = 16

  // This is a whole number of Web Audio's blocks of 128 samples.
  const stepMs = 40

  const realTimeout = setTimeout.bind(window)
  const settle = () => new Promise((resolve) => realTimeout(resolve))
  const timers = new Map()
  let now = 0
  let lastTimer = 0
  performance.now = () => now
  window.setTimeout = (run, ms = 0) => (timers.set(++lastTimer, { run, due: now + ms }), lastTimer)
  window.clearTimeout = (id) => timers.delete(id)

  let audio, recording
  let audioMs = 0
  window.AudioContext = class extends OfflineAudioContext {
    constructor({ sampleRate }) {
      super(1, recordedSeconds * rate, sampleRate)
      audio = this
    }

    async resume() {}

    // Renders up to this time, or else to the end.
    renderUntil(ms) {
      const paused = ms && this.suspend(ms / 1000)
      if (recording) super.resume()
      else recording = this.startRendering()
      return paused ?? recording
    }
  }

  let furthestAhead = 0
  const startAt = AudioBufferSourceNode.prototype.start
  AudioBufferSourceNode.prototype.start = function (time) {
    furthestAhead = Math.max(furthestAhead, time - audio.currentTime)
    startAt.call(this, time)
  }

  let savedFile
  const addressOf = URL.createObjectURL
  URL.createObjectURL = (file) => addressOf((savedFile = file))

  const button = (label) =>
    [...document.querySelectorAll("button")].find((it) => it.textContent.trim() === label)

  return {
    async paste(text) {
      while (!button("Clap")) await settle()
      const clipboardData = new DataTransfer()
      clipboardData.setData("text/plain", text)
      const paste = new ClipboardEvent("paste", { clipboardData, bubbles: true })
      document.querySelector("h1").dispatchEvent(paste)
      await settle()
    },

    async tune(note) {
      const slider = document.querySelector("#pitch")
      slider.value = note
      slider.dispatchEvent(new Event("input", { bubbles: true }))
      await settle()
    },

    // Gives the sample of the recording at which the button was pressed.
    async click(label) {
      button(label).click()
      await settle()
      return (audioMs * rate) / 1000
    },

    // A stalled page runs no timers, though its sound goes on.
    async wait(ms, { isStalled = false } = {}) {
      for (let passed = 0; passed < ms; passed += stepMs) {
        now += stepMs
        if (audio) await audio.renderUntil((audioMs += stepMs))
        if (isStalled) continue
        for (const [id, { run, due }] of [...timers]) if (due <= now && timers.delete(id)) run()
        await settle()
      }
    },

    // The most seconds that any piece of sound has had to wait for its turn.
    furthestAhead: () => furthestAhead,

    // How much of the stairway is lit, from 0 to 1, or null if the picture is at rest.
    async lit() {
      for (let frame = 0; frame < 3; frame++) await new Promise(requestAnimationFrame)
      const front = document.querySelector("#answered rect")?.getAttribute("width")
      const ends = [...document.querySelectorAll(".dates text")]
      const [foot, head] = ends.map((label) => label.getAttribute("x"))
      return front ? (front - foot) / (head - foot) : null
    },

    // These two give samples of 16 bits.
    async saved() {
      await this.click("Save the sound")
      return [...new Int16Array(await savedFile.arrayBuffer(), 44)]
    },

    async recorded() {
      const samples = (await audio.renderUntil()).getChannelData(0)
      return Array.from(samples, (sample) => Math.round(sample * 32_767))
    },
  }
}
