#!/usr/bin/env node
// Opens a link in a second window of a real Chromium, at a hundred moments of the first one's wait.
// The page tests only act out how two windows race for the storage. Run `stet build` first.
import { spawn } from "node:child_process"
import { once } from "node:events"
import { mkdtemp, readFile, rm } from "node:fs/promises"
import { createServer } from "node:http"
import { tmpdir } from "node:os"
import { extname, join } from "node:path"
import { setTimeout as sleep } from "node:timers/promises"

const site = process.env.SITE ?? "site/tmp/site"
const tries = Number(process.argv[2] ?? 100)
const types = { ".html": "text/html", ".js": "text/javascript", ".css": "text/css" }

const server = createServer(async (request, response) => {
  const path = new URL(request.url, "http://localhost").pathname.replace(/\/$/, "/index.html")
  const body = await readFile(join(site, path)).catch(() => null)
  response.writeHead(body ? 200 : 404, { "content-type": types[extname(path)] ?? "text/plain" })
  response.end(body)
})
await once(server.listen(0, "127.0.0.1"), "listening")
const origin = `http://127.0.0.1:${server.address().port}`

// Chromium's sandbox won't start as root.
const profile = await mkdtemp(join(tmpdir(), "radiators-"))
const flags = ["--headless", "--remote-debugging-pipe", `--user-data-dir=${profile}`]
if (process.getuid() === 0) flags.push("--no-sandbox")
const chromium = spawn(process.env.CHROME_PATH ?? "chromium", flags, {
  stdio: ["ignore", "ignore", "ignore", "pipe", "pipe"],
})

const unanswered = new Map()
let lastId = 0
let unread = ""
chromium.stdio[4].setEncoding("utf8").on("data", text => {
  const messages = (unread + text).split("\0")
  unread = messages.pop()
  for (const message of messages.map(it => JSON.parse(it))) unanswered.get(message.id)?.(message)
})

async function send(method, params = {}, sessionId) {
  const id = ++lastId
  chromium.stdio[3].write(JSON.stringify({ id, method, params, sessionId }) + "\0")
  const { result, error } = await new Promise(answer => unanswered.set(id, answer))
  unanswered.delete(id)
  if (error) throw new Error(`${method}: ${error.message}`)
  return result
}

async function openWindow(browserContextId) {
  const { targetId } =
    await send("Target.createTarget", { url: "about:blank", browserContextId, newWindow: true })
  const { sessionId } = await send("Target.attachToTarget", { targetId, flatten: true })
  const run = async expression =>
    (await send("Runtime.evaluate", { expression, returnByValue: true }, sessionId)).result.value
  const button = label => `[...document.querySelectorAll("button")]
    .find(it => (it.ariaLabel ?? it.textContent).trim() === "${label}")`
  const text = selector => run(`document.querySelector("${selector}")?.textContent`)
  return {
    text,
    click: label => run(`${button(label)}.click()`),
    isDisabled: label => run(`${button(label)}.disabled`),
    async visit(path) {
      await send("Page.navigate", { url: origin + path }, sessionId)
      for (let polls = 0; !(await text(".elapsed")); polls++) {
        if (polls === 500) throw new Error("The page didn't open.")
        await sleep(20)
      }
    },
  }
}

// Gives what went wrong, if anything did.
async function tryLink(delay) {
  const { browserContextId } = await send("Target.createBrowserContext")
  const [first, second] = [await openWindow(browserContextId), await openWindow(browserContextId)]
  await first.visit("/")
  for (let notch = 0; notch < 6; notch++) await first.click("Close the Bathroom valve a notch")
  await first.click("Until settled")
  await sleep(delay)
  await second.visit("/?call-out=37")
  await sleep(600)

  const faults = []
  for (const window of [first, second]) {
    const shown = `${await window.text(".job-card h2") ?? "A set house"} at ${await window.text(".elapsed")}`
    if (shown !== "Call-out 37 at 0 h 00 min") faults.push(shown)
    if (!(await window.isDisabled("Start over"))) faults.push("work to discard")
  }

  await second.click("Wren Cottage")
  const valve = await second.text("[aria-label=Bathroom] .notch")
  if (valve !== "Valve 2") faults.push(`the cottage's bathroom has ${valve}`)
  await send("Target.disposeBrowserContext", { browserContextId })
  return faults
}

let failed = 0
try {
  for (let done = 0; done < tries; done++) {
    const delay = done * 137 % 1000
    const faults = await tryLink(delay)
    if (faults.length === 0) continue
    failed++
    console.log(`After ${delay} ms: ${faults.join(", ")}`)
  }
} finally {
  send("Browser.close").catch(() => {})
  await once(chromium, "exit")
  server.close()
  await rm(profile, { recursive: true, force: true, maxRetries: 5 })
}

console.log(`${failed} of ${tries} tries failed.`)
process.exit(failed === 0 ? 0 : 1)
