// Opens the built site in Chromium, for what Stet's page tests can't do, which is to hold a pen.
import { spawn } from "node:child_process"
import { once } from "node:events"
import { mkdtemp, readFile, rm } from "node:fs/promises"
import { createServer } from "node:http"
import { tmpdir } from "node:os"
import { extname, join } from "node:path"

const types = { ".html": "text/html", ".js": "text/javascript", ".svg": "image/svg+xml" }
const tablet = { width: 820, height: 1180, deviceScaleFactor: 1, mobile: false }

async function serve(folder) {
  const server = createServer(async (request, response) => {
    const path = new URL(request.url, "http://site").pathname
    const file = join(folder, path === "/" ? "index.html" : path)
    const body = await readFile(file).catch(() => null)
    response.writeHead(body ? 200 : 404, { "content-type": types[extname(file)] ?? "text/plain" })
    response.end(body)
  })

  await once(server.listen(0, "127.0.0.1"), "listening")

  // It mustn't keep the script waiting if Chromium has gone.
  return server.unref()
}

// Returns a function that sends one command of the DevTools protocol, and waits for its answer.
function connect(chromium) {
  const waiting = new Map()
  let count = 0
  let unread = ""
  chromium.stdio[4].setEncoding("utf8").on("data", text => {
    const messages = (unread + text).split("\0")
    unread = messages.pop()
    for (const message of messages.map(it => JSON.parse(it))) waiting.get(message.id)?.(message)
  })

  return async (method, params, sessionId) => {
    const id = ++count
    chromium.stdio[3].write(JSON.stringify({ id, method, params, sessionId }) + "\0")
    const { result, error } = await new Promise(resolve => waiting.set(id, resolve))
    if (error) throw new Error(`${method}: ${error.message}`)
    return result
  }
}

// `play` is given a function that opens an address on a new tablet, with nothing saved.
export async function withChromium(play) {
  const server = await serve(process.env.SITE)
  const profile = await mkdtemp(join(tmpdir(), "two-geese-"))
  const flags = ["--headless", "--remote-debugging-pipe", `--user-data-dir=${profile}`]

  // Chromium's sandbox won't start for root.
  if (process.getuid() === 0) flags.push("--no-sandbox")
  const chromium = spawn(process.env.CHROME_PATH ?? "chromium", flags, {
    stdio: ["ignore", "ignore", "ignore", "pipe", "pipe"],
    timeout: 300_000,
  })

  const [command, ended] = [connect(chromium), once(chromium, "exit")]
  try {
    await play(address => open(command, `http://127.0.0.1:${server.address().port}${address}`))
  } finally {
    command("Browser.close")
    await ended
    server.close()
    await rm(profile, { recursive: true, maxRetries: 5 })
  }
}

async function open(command, url) {
  const { browserContextId } = await command("Target.createBrowserContext")
  const { targetId } = await command("Target.createTarget", { url: "about:blank", browserContextId })
  const { sessionId } = await command("Target.attachToTarget", { targetId, flatten: true })
  const send = (method, params) => command(method, params, sessionId)

  // Runs a function in the page.
  async function run(code, ...values) {
    const expression = `(${code})(...${JSON.stringify(values)})`
    const answer = await send("Runtime.evaluate", { expression, awaitPromise: true, returnByValue: true })
    if (answer.exceptionDetails) throw new Error(answer.result.description)
    return answer.result.value
  }

  await send("Emulation.setDeviceMetricsOverride", tablet)
  await send("Emulation.setTouchEmulationEnabled", { enabled: true })
  await send("Page.navigate", { url })
  while (!(await run(() => document.querySelector(".map") !== null)));
  return { send, run }
}
