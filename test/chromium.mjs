// Opens the built site in Chromium, for what a page test can't set up.
import { spawn } from "node:child_process"
import { mkdtempSync, readFileSync, rmSync } from "node:fs"
import { createServer } from "node:http"
import { tmpdir } from "node:os"
import { extname, join } from "node:path"
import { setTimeout as sleep } from "node:timers/promises"

const types = { ".html": "text/html", ".js": "text/javascript", ".css": "text/css" }

function serveFile(request, response) {
  const path = new URL(request.url, "http://site").pathname.replace(/\/$/, "/index.html")
  try {
    const body = readFileSync(join(process.env.SITE, path))
    response.writeHead(200, { "content-type": types[extname(path)] ?? "" }).end(body)
  } catch {
    response.writeHead(404).end()
  }
}

// Returns a function that sends one DevTools command, and waits for its result.
function connect(browser) {
  const waiting = new Map()
  let lastId = 0, unread = ""
  browser.stdio[4].setEncoding("utf8").on("data", text => {
    const messages = (unread + text).split("\0")
    unread = messages.pop()
    for (const message of messages.map(each => JSON.parse(each))) waiting.get(message.id)?.(message)
  })

  return (method, params, sessionId) => new Promise((resolve, reject) => {
    waiting.set(++lastId, ({ result, error }) => error ? reject(Error(error.message)) : resolve(result))
    browser.stdio[3].write(JSON.stringify({ id: lastId, method, params, sessionId }) + "\0")
  })
}

// Runs `steps` on a tab whose date is `today`. Chromium and the server are gone afterward.
export async function withTab(today, steps) {
  const server = createServer(serveFile)
  await new Promise(resolve => server.listen(0, "127.0.0.1", resolve))
  const profile = mkdtempSync(join(tmpdir(), "dune-"))
  const browser = spawn(
    process.env.CHROME_PATH ?? "chromium",
    ["--headless", "--no-sandbox", "--disable-gpu", "--remote-debugging-pipe", `--user-data-dir=${profile}`],
    { stdio: ["ignore", "ignore", "ignore", "pipe", "pipe"], timeout: 300_000 },
  )
  const closed = new Promise(resolve => browser.on("close", resolve))
  const send = connect(browser)
  try {
    const { targetId } = await send("Target.createTarget", { url: "about:blank" })
    const { sessionId } = await send("Target.attachToTarget", { targetId, flatten: true })
    const tab = new Tab((method, params) => send(method, params, sessionId), server.address().port)
    await tab.send("Page.enable")
    await tab.send("Page.addScriptToEvaluateOnNewDocument", {
      source: `Date.now = () => Date.parse("${today}T12:00") + Math.floor(performance.now())`,
    })
    await steps(tab)
  } finally {
    send("Browser.close")
    await closed
    server.close()
    rmSync(profile, { recursive: true, force: true, maxRetries: 5 })
  }
}

class Tab {
  constructor(send, port) { Object.assign(this, { send, port }) }

  // `code` is a function, which runs in the page.
  async run(code, ...values) {
    const expression = `(${code})(...${JSON.stringify(values)})`
    const reply = await this.send("Runtime.evaluate", { expression, awaitPromise: true, returnByValue: true })
    if (reply.exceptionDetails) throw Error(reply.exceptionDetails.exception.description)
    return reply.result.value
  }

  async becomesTrue(code, ...values) {
    for (let tries = 0; tries < 200; tries++) {
      if (await this.run(code, ...values)) return true
      await sleep(50)
    }

    return false
  }

  async waitFor(selector) {
    if (await this.becomesTrue(it => document.querySelector(it) !== null, selector)) return
    throw Error(`${selector} never came`)
  }

  async visit(address) {
    await this.send("Page.navigate", { url: `http://127.0.0.1:${this.port}${address}` })
    await this.waitFor("canvas")
  }

  resize(width, height) {
    return this.send("Emulation.setDeviceMetricsOverride", { width, height, deviceScaleFactor: 1, mobile: false })
  }

  async click(selector) {
    await this.waitFor(selector)
    await this.run(it => document.querySelector(it).click(), selector)
  }

  // Waits for two frames, by when the page has drawn its last change.
  drawn() {
    return this.run(() => new Promise(done => requestAnimationFrame(() => requestAnimationFrame(done))))
  }
}
