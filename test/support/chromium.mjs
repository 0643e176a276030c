// Opens the built site in Chromium, and drives it by DevTools.
import { spawn, spawnSync } from "node:child_process"
import { once } from "node:events"
import fs from "node:fs"
import http from "node:http"
import os from "node:os"
import path from "node:path"
import { setTimeout as sleep } from "node:timers/promises"

const types = { ".html": "text/html", ".js": "text/javascript", ".css": "text/css" }

const flags = [
  "--headless", "--remote-debugging-pipe", "--window-size=1360,1000", "--disable-dev-shm-usage",
  "--force-prefers-reduced-motion",
  // Chromium won't start its sandbox for root.
  ...(process.getuid() === 0 ? ["--no-sandbox"] : []),
]

export const chromium = [process.env.CHROME_PATH, "chromium", "chromium-browser", "google-chrome"]
  .find(name => name && spawnSync(name, ["--version"]).status === 0)

function serve(request, response) {
  const name = new URL(request.url, "http://localhost").pathname.replace(/\/$/, "/index.html")
  fs.readFile(path.join(process.env.SITE, name), (error, body) => {
    response.writeHead(error ? 404 : 200, { "content-type": types[path.extname(name)] ?? "" })
    response.end(body)
  })
}

function connect(browser) {
  const waiting = new Map()
  let unread = "", lastId = 0
  browser.stdio[4].setEncoding("utf8").on("data", text => {
    const messages = (unread + text).split("\0")
    unread = messages.pop()
    for (const message of messages.map(each => JSON.parse(each))) waiting.get(message.id)?.(message)
  })

  return (method, params = {}, sessionId) => new Promise((resolve, reject) => {
    waiting.set(++lastId, ({ error, result }) => error ? reject(Error(error.message)) : resolve(result))
    browser.stdio[3].write(JSON.stringify({ id: lastId, method, params, sessionId }) + "\0")
  })
}

export async function until(what, isSo) {
  const deadline = Date.now() + 60_000
  while (!await isSo()) {
    if (Date.now() > deadline) throw Error(`gave up waiting until ${what}`)
    await sleep(200)
  }
}

// `prelude` runs in the page before its own scripts.
export async function withPage(moreFlags, prelude, steps) {
  const server = http.createServer(serve).listen(0, "127.0.0.1")
  await once(server, "listening")
  const profile = fs.mkdtempSync(path.join(os.tmpdir(), "beagle-"))
  const stdio = ["ignore", "ignore", "ignore", "pipe", "pipe"]
  const allFlags = [...flags, ...moreFlags, `--user-data-dir=${profile}`]
  const browser = spawn(chromium, allFlags, { stdio, timeout: 400_000 })
  const exited = once(browser, "exit")
  try {
    const toBrowser = connect(browser)
    const { targetId } = await toBrowser("Target.createTarget", { url: "about:blank" })
    const { sessionId } = await toBrowser("Target.attachToTarget", { targetId, flatten: true })
    const toPage = (method, params) => toBrowser(method, params, sessionId)
    const run = async (code, ...values) => {
      const expression = `(${code})(...${JSON.stringify(values)})`
      const reply = await toPage("Runtime.evaluate", { expression, returnByValue: true, awaitPromise: true })
      if (reply.exceptionDetails) throw Error(reply.exceptionDetails.exception.description)
      return reply.result.value
    }

    await toPage("Page.enable")
    await toPage("Page.addScriptToEvaluateOnNewDocument", { source: `(${prelude})()` })
    await toPage("Page.navigate", { url: `http://127.0.0.1:${server.address().port}/` })
    await until("the page has loaded", () => run(() => !!document.querySelector("#map")))
    await Promise.race([
      steps({ toBrowser, toPage, run }),
      exited.then(() => { throw Error("Chromium stopped") }),
    ])
  } finally {
    browser.kill()
    await exited
    server.close()
    fs.rmSync(profile, { recursive: true, force: true, maxRetries: 10 })
  }
}
