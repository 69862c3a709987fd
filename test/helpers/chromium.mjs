// Opens the built site in Chromium, for what Stet's page tests can't do.
import { spawn } from "node:child_process"
import { once } from "node:events"
import fs from "node:fs"
import http from "node:http"
import os from "node:os"
import path from "node:path"

const types = { ".html": "text/html", ".js": "text/javascript", ".svg": "image/svg+xml" }

function serve(request, response) {
  const name = new URL(request.url, "http://localhost").pathname.replace(/\/$/, "/index.html")
  fs.readFile(path.join(process.env.SITE, name), (error, body) => {
    response.writeHead(error ? 404 : 200, { "content-type": types[path.extname(name)] ?? "" })
    response.end(body)
  })
}

// Returns a function that sends one command of the DevTools protocol, and waits for its result.
function connect(browser) {
  const waiting = []
  let unread = ""
  browser.stdio[4].setEncoding("utf8").on("data", text => {
    const messages = (unread + text).split("\0")
    unread = messages.pop()
    for (const message of messages.map(it => JSON.parse(it))) waiting[message.id]?.(message)
  })

  return async (method, params, sessionId) => {
    const { result, error } = await new Promise(resolve => {
      const id = waiting.push(resolve) - 1
      browser.stdio[3].write(JSON.stringify({ id, method, params, sessionId }) + "\0")
    })
    if (error) throw new Error(`${method}: ${error.message}`)
    return result
  }
}

export async function withTab(steps) {
  const server = http.createServer(serve).listen(0, "127.0.0.1")
  await once(server, "listening")
  const profile = fs.mkdtempSync(path.join(os.tmpdir(), "profile-"))

  // It loads only this site, and its sandbox wouldn't start for root.
  const browser = spawn(
    process.env.CHROME_PATH || process.env.CHROME || "chromium",
    ["--headless", "--no-sandbox", "--remote-debugging-pipe", `--user-data-dir=${profile}`],
    { stdio: ["ignore", "ignore", "ignore", "pipe", "pipe"], timeout: 300_000 },
  )
  const closed = once(browser, "close")
  closed.then(() => server.close())

  const command = connect(browser)
  try {
    const { targetId } = await command("Target.createTarget", { url: "about:blank" })
    const { sessionId } = await command("Target.attachToTarget", { targetId, flatten: true })
    const send = (method, params) => command(method, params, sessionId)

    // Calls a function in the page.
    async function run(code, ...args) {
      const expression = `(${code})(...${JSON.stringify(args)})`
      const reply = await send("Runtime.evaluate", { expression, awaitPromise: true, returnByValue: true })
      if (reply.exceptionDetails) throw new Error(reply.result.description)
      return reply.result.value
    }

    // The table is the last thing to be drawn.
    async function visit(query) {
      await send("Page.navigate", { url: `http://127.0.0.1:${server.address().port}/${query}` })
      while (!(await run(() => document.querySelector(".result") !== null))) {
        await new Promise(resolve => setTimeout(resolve, 100))
      }
    }

    await steps({ send, run, visit })
  } finally {
    command("Browser.close")
    await closed
    fs.rmSync(profile, { recursive: true, force: true, maxRetries: 10 })
  }
}
