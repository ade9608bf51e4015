// Serves the built site on the loopback address, and drives one tab of Chromium through a pipe.
import { spawn } from "node:child_process"
import { once } from "node:events"
import { mkdtemp, readFile, rm } from "node:fs/promises"
import { createServer } from "node:http"
import { tmpdir } from "node:os"
import { extname, join } from "node:path"
import { setTimeout as sleep } from "node:timers/promises"

const types = { ".html": "text/html", ".css": "text/css", ".js": "text/javascript" }
const timeLimitMs = 300_000

const waiting = new Map()
let chromium, sessionId, address

function send(method, params = {}) {
  const id = waiting.size
  chromium.stdio[3].write(JSON.stringify({ id, method, params, sessionId }) + "\0")
  return new Promise((resolve, reject) => {
    waiting.set(id, reply => reply.error ? reject(Error(reply.error.message)) : resolve(reply.result))
  })
}

export async function withChromium(site, steps) {
  const server = createServer(async (request, response) => {
    const path = join(site, request.url == "/" ? "index.html" : request.url)
    const body = await readFile(path).catch(() => null)
    response.writeHead(body ? 200 : 404, { "content-type": types[extname(path)] ?? "" }).end(body)
  })
  await once(server.listen(0, "127.0.0.1"), "listening")
  address = `http://127.0.0.1:${server.address().port}/`

  // It opens only our own page, and its sandbox can't start as root or in most containers.
  const profile = await mkdtemp(join(tmpdir(), "sheets-"))
  chromium = spawn(
    process.env.CHROME_PATH ?? process.env.CHROME ?? "chromium",
    ["--headless", "--no-sandbox", "--remote-debugging-pipe", `--user-data-dir=${profile}`],
    { stdio: ["ignore", "ignore", "ignore", "pipe", "pipe"], timeout: timeLimitMs },
  )
  const exited = once(chromium, "exit")
  let unread = ""
  chromium.stdio[4].setEncoding("utf8").on("data", chunk => {
    const replies = (unread + chunk).split("\0")
    unread = replies.pop()
    for (const reply of replies.map(it => JSON.parse(it))) waiting.get(reply.id)?.(reply)
  })

  async function run() {
    const { targetId } = await send("Target.createTarget", { url: "about:blank" })
    sessionId = (await send("Target.attachToTarget", { targetId, flatten: true })).sessionId
    await steps()
  }

  try {
    await Promise.race([run(), exited.then(() => { throw Error("Chromium has stopped") })])
  } finally {
    chromium.kill()
    await exited
    server.close()
    await rm(profile, { recursive: true, maxRetries: 10 })
  }
}

// Calls a function in the page, and gives its result.
export async function inPage(code, argument) {
  const expression = `(${code})(${JSON.stringify(argument)})`
  const reply = await send("Runtime.evaluate", { expression, returnByValue: true })
  if (reply.exceptionDetails) throw Error(reply.exceptionDetails.exception.description)
  return reply.result.value
}

export async function visit() {
  await send("Page.navigate", { url: address })
  while (!await inPage(() => !!document.querySelector(".paper"))) await sleep(20)
}

export async function pdf(paperWidth, paperHeight) {
  return Buffer.from((await send("Page.printToPDF", { paperWidth, paperHeight })).data, "base64")
}
