// Serves the built site on the loopback address, and opens it in a headless Chromium.
import { spawn } from "node:child_process"
import { once } from "node:events"
import { mkdtemp, readFile, rm } from "node:fs/promises"
import { createServer } from "node:http"
import { tmpdir } from "node:os"
import { extname, join } from "node:path"

const contentTypes = { ".html": "text/html", ".js": "text/javascript", ".svg": "image/svg+xml" }

async function serve(site) {
  const server = createServer(async (request, response) => {
    const { pathname } = new URL(request.url, "http://localhost")
    const file = join(site, pathname === "/" ? "index.html" : pathname)
    const body = await readFile(file).catch(() => null)
    const type = contentTypes[extname(file)] ?? "text/plain"
    response.writeHead(body ? 200 : 404, { "content-type": type }).end(body)
  })

  await once(server.listen(0, "127.0.0.1"), "listening")
  return server
}

// Gives a function that sends one command of the DevTools protocol, and waits for its answer.
function connect(chromium) {
  const waiting = new Map()
  let unread = ""
  let lastId = 0
  chromium.stdio[4].setEncoding("utf8").on("data", (chunk) => {
    const messages = (unread + chunk).split("\0")
    unread = messages.pop()
    for (const message of messages.map((text) => JSON.parse(text))) waiting.get(message.id)?.(message)
  })

  return async (method, params = {}, sessionId) => {
    const id = ++lastId
    chromium.stdio[3].write(JSON.stringify({ id, method, params, sessionId }) + "\0")
    const { result, error } = await new Promise((resolve) => waiting.set(id, resolve))
    if (error) throw new Error(`${method}: ${error.message}`)
    return result
  }
}

// Calls `work` with a function that opens the site afresh, and closes everything afterward.
async function withSite(work) {
  const server = await serve(process.env.SITE)
  const profile = await mkdtemp(join(tmpdir(), "clap-"))
  const flags = ["--headless", "--remote-debugging-pipe", "--disable-background-networking"]

  // Chromium's sandbox refuses to run as root.
  if (process.getuid?.() === 0) flags.push("--no-sandbox")
  const program = process.env.CHROME_PATH ?? process.env.CHROME ?? "chromium"
  const chromium = spawn(program, [...flags, `--user-data-dir=${profile}`], {
    stdio: ["ignore", "ignore", "ignore", "pipe", "pipe"],
    timeout: 120_000,
  })

  const ended = once(chromium, "exit")
  const send = connect(chromium)

  async function open(setUp) {
    const { browserContextId } = await send("Target.createBrowserContext")
    const { targetId } = await send("Target.createTarget", { url: "about:blank", browserContextId })
    const { sessionId } = await send("Target.attachToTarget", { targetId, flatten: true })
    const permissions = ["clipboardReadWrite", "clipboardSanitizedWrite"]
    await send("Browser.grantPermissions", { permissions, browserContextId })
    await send("Page.enable", {}, sessionId)
    const source = `window.helpers = (${setUp})()`
    await send("Page.addScriptToEvaluateOnNewDocument", { source }, sessionId)
    const url = `http://127.0.0.1:${server.address().port}/`
    const visit = () => send("Page.navigate", { url }, sessionId)
    await visit()
    const call = async (name, args) => {
      const expression = `window.helpers.${name}(...${JSON.stringify(args)})`
      const options = { expression, awaitPromise: true, returnByValue: true }
      const { result, exceptionDetails } = await send("Runtime.evaluate", options, sessionId)
      if (exceptionDetails) throw new Error(exceptionDetails.exception.description)
      return result.value
    }

    const page = {
      // Gives one of the browser's own commands, such as "paste", as its key would.
      edit: (command) =>
        send("Input.dispatchKeyEvent", { type: "keyDown", commands: [command] }, sessionId),

      // Presses a character, Backspace, Tab or Enter.
      async press(key) {
        const code = { Backspace: 8, Tab: 9, Enter: 13 }[key]
        const press = code ? { key, windowsVirtualKeyCode: code } : { key, text: key }
        await send("Input.dispatchKeyEvent", { type: "keyDown", ...press }, sessionId)
        await send("Input.dispatchKeyEvent", { type: "keyUp", key }, sessionId)
      },

      reload: visit,
    }

    return { page, helpers: new Proxy({}, { get: (_, name) => (...args) => call(name, args) }) }
  }

  try {
    await Promise.race([work(open), ended.then(() => Promise.reject(new Error("Chromium ended.")))])
  } finally {
    chromium.kill()
    await ended
    server.close()
    await rm(profile, { recursive: true, force: true, maxRetries: 10 })
  }
}

// Runs each test in a page of its own, which has nothing saved. `setUp` runs there before the
// page's own script, and returns helpers. `run` is given the test, a stand-in that passes each call
// on to those helpers, and the page.
export async function runTests(tests, setUp, run) {
  await withSite(async (open) => {
    for (const [title, test] of Object.entries(tests)) {
      const { page, helpers } = await open(setUp)
      console.log(title)
      await run(test, helpers, page)
    }
  })
}
