#!/usr/bin/env node
// Opens lists whose rows have real hashes, which Node can make and a page test can't.
import assert from "node:assert/strict"
import { createHash } from "node:crypto"
import { runAtDesk } from "./support/desk.mjs"

const days = Array.from({ length: 1000 }, (_, i) =>
  new Date(Date.UTC(2020, 0, 1 + i)).toISOString().slice(0, 10),
)

const hash = (kind, text) => createHash(kind).update(text).digest("hex")
const uuid = (text) => hash("md5", text).replace(/(.{8})(.{4})(.{4})(.{4})/, "$1-$2-$3-$4-")
assert.equal(uuid(days[0]), "28202485-1e84-a72d-8530-99b1172e80ac")

const rows = {
  "a UUID": (day) => `${uuid(day)},${day}`,
  "a SHA-1": (day) => `${hash("sha1", day)} ${day}`,
  "a short SHA-1": (day) => `${hash("sha1", day).slice(0, 7)} ${day}`,
}

const tests = {}
for (const [name, row] of Object.entries(rows)) {
  tests[`a thousand days, each after ${name}, are a steady tone`] = async (desk) => {
    await desk.click("Your own dates")
    await desk.choose([days.map(row).join("\n")])
    assert.equal(await desk.tally(), "1,000 events")
    assert.deepEqual(await desk.texts(".problems"), [])
    assert.deepEqual(await desk.texts(".verdict h2"), ["A steady tone"])
    assert.equal((await desk.texts(".figures dd:nth-of-type(2)"))[1], "568 ms of sound")
  }
}

await runAtDesk(tests)
