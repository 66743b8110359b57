// Serves the built site on the loopback address, and opens it in a headless Chromium.
import { spawn } from "node:child_process"
import { once } from "node:events"
import { mkdtemp, readFile, rm } from "node:fs/promises"
import { createServer } from "node:http"
import { tmpdir } from "node:os"
import { extname, join } from "node:path"

const contentTypes = { ".html": "text/html", ".js": "text/javascript", ".svg": "image/svg+xml" }

async function serve(site) {
  const server = createServer(async (request, response) => {
    const { pathname } = new URL(request.url, "http://localhost")
    const file = join(site, pathname === "/" ? "index.html" : pathname)
    const body = await readFile(file).catch(() => null)
    const type = contentTypes[extname(file)] ?? "text/plain"
    response.writeHead(body ? 200 : 404, { "content-type": type }).end(body)
  })

  await once(server.listen(0, "127.0.0.1"), "listening")
  return server
}

// Gives a function that sends one command of the DevTools protocol, and waits for its answer.
function connect(chromium) {
  const waiting = new Map()
  let unread = ""
  let lastId = 0
  chromium.stdio[4].setEncoding("utf8").on("data", (chunk) => {
    const messages = (unread + chunk).split("\0")
    unread = messages.pop()
    for (const message of messages.map((text) => JSON.parse(text))) waiting.get(message.id)?.(message)
  })

  return async (method, params = {}, sessionId) => {
    const id = ++lastId
    chromium.stdio[3].write(JSON.stringify({ id, method, params, sessionId }) + "\0")
    const { result, error } = await new Promise((resolve) => waiting.set(id, resolve))
    if (error) throw new Error(`${method}: ${error.message}`)
    return result
  }
}

// Calls `work` with a function that opens the site afresh, and closes everything afterward.
export async function withSite(site, work) {
  const server = await serve(site)
  const profile = await mkdtemp(join(tmpdir(), "clap-"))
  const flags = ["--headless", "--remote-debugging-pipe", "--disable-background-networking"]

  // Chromium's sandbox refuses to run as root.
  if (process.getuid?.() === 0) flags.push("--no-sandbox")
  const program = process.env.CHROME_PATH ?? process.env.CHROME ?? "chromium"
  const chromium = spawn(program, [...flags, `--user-data-dir=${profile}`], {
    stdio: ["ignore", "ignore", "ignore", "pipe", "pipe"],
    timeout: 120_000,
  })

  const ended = once(chromium, "exit")
  const send = connect(chromium)

  // Runs `setup` before the page's own script. Gives a function that runs another in the page,
  // whose `edit` gives one of the browser's own commands, such as "paste", as its key would, whose
  // `press` presses a character, Backspace, Tab or Enter, and whose `reload` loads the page again.
  async function open(setup) {
    const { browserContextId } = await send("Target.createBrowserContext")
    const { targetId } = await send("Target.createTarget", { url: "about:blank", browserContextId })
    const { sessionId } = await send("Target.attachToTarget", { targetId, flatten: true })
    const permissions = ["clipboardReadWrite", "clipboardSanitizedWrite"]
    await send("Browser.grantPermissions", { permissions, browserContextId })
    await send("Page.enable", {}, sessionId)
    await send("Page.addScriptToEvaluateOnNewDocument", { source: `(${setup})()` }, sessionId)
    const url = `http://127.0.0.1:${server.address().port}/`
    const visit = () => send("Page.navigate", { url }, sessionId)
    await visit()
    const inPage = async (code, ...args) => {
      const expression = `(${code})(...${JSON.stringify(args)})`
      const options = { expression, awaitPromise: true, returnByValue: true }
      const { result, exceptionDetails } = await send("Runtime.evaluate", options, sessionId)
      if (exceptionDetails) throw new Error(exceptionDetails.exception.description)
      return result.value
    }

    inPage.edit = (command) =>
      send("Input.dispatchKeyEvent", { type: "keyDown", commands: [command] }, sessionId)
    inPage.press = async (key) => {
      const code = { Backspace: 8, Tab: 9, Enter: 13 }[key]
      const press = code ? { key, windowsVirtualKeyCode: code } : { key, text: key }
      await send("Input.dispatchKeyEvent", { type: "keyDown", ...press }, sessionId)
      await send("Input.dispatchKeyEvent", { type: "keyUp", key }, sessionId)
    }

    inPage.reload = visit
    return inPage
  }

  try {
    await Promise.race([work(open), ended.then(() => Promise.reject(new Error("Chromium ended.")))])
  } finally {
    chromium.kill()
    await ended
    server.close()
    await rm(profile, { recursive: true, force: true, maxRetries: 10 })
  }
}
