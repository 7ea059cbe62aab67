// Serves the built site to a real Chromium, and plays it there for the scripts in test/.
import assert from "node:assert/strict"
import { spawn } from "node:child_process"
import { once } from "node:events"
import fs from "node:fs"
import http from "node:http"
import os from "node:os"
import path from "node:path"
import { setTimeout as sleep } from "node:timers/promises"

const { SITE, SKIP_FILE, CHROME, CHROME_PATH, PATH } = process.env
const names = ["chromium", "chromium-browser", "google-chrome", "chrome-headless-shell"]
const on_path = PATH.split(path.delimiter).flatMap(folder => names.map(name => path.join(folder, name)))
const chromium = CHROME ?? CHROME_PATH ?? on_path.find(file => fs.existsSync(file))
if (!chromium) {
  fs.writeFileSync(SKIP_FILE, "Chromium wasn't found.")
  process.exit(0)
}

const types = { ".html": "text/html", ".js": "text/javascript", ".svg": "image/svg+xml" }
const server = http.createServer((request, response) => {
  const { pathname } = new URL(request.url, "http://site")
  const file = path.join(SITE, pathname == "/" ? "index.html" : pathname)
  if (!fs.existsSync(file)) return response.writeHead(404).end()
  response.writeHead(200, { "content-type": types[path.extname(file)] ?? "text/plain" })
  response.end(fs.readFileSync(file))
})
await once(server.listen(0, "127.0.0.1"), "listening")

const profile = fs.mkdtempSync(path.join(os.tmpdir(), "was-that-a-bid-"))
let browser

// Sends a command of the DevTools protocol.
export let send

export async function start() {
  // Chromium won't start its sandbox as root, and it only opens our own page.
  const flags = ["--headless", "--no-sandbox", "--remote-debugging-pipe", `--user-data-dir=${profile}`]
  browser = spawn(chromium, flags, { stdio: ["ignore", "ignore", "ignore", "pipe", "pipe"], detached: true })
  const [, , , commands, replies] = browser.stdio
  const waiting = []
  let unread = "", sessionId
  replies.setEncoding("utf8").on("data", text => {
    const messages = (unread + text).split("\0")
    unread = messages.pop()
    for (const reply of messages.map(message => JSON.parse(message))) waiting[reply.id]?.(reply.result)
  })
  for (const pipe of [commands, replies]) pipe.on("error", () => {})
  send = (method, params) => new Promise(resolve => {
    commands.write(JSON.stringify({ id: waiting.push(resolve) - 1, method, params, sessionId }) + "\0")
  })

  const { targetId } = await send("Target.createTarget", { url: "about:blank" })
  sessionId = (await send("Target.attachToTarget", { targetId, flatten: true })).sessionId
}

// Every one of its processes goes at once, so none can write anything on its way out.
export async function kill() {
  process.kill(-browser.pid, "SIGKILL")
  await once(browser, "close")
  browser = undefined
}

export const visit = link => send("Page.navigate", { url: `http://127.0.0.1:${server.address().port}${link}` })
const run = async expression => (await send("Runtime.evaluate", { expression, returnByValue: true }))?.result.value
const all = selector => `[...document.querySelectorAll(${JSON.stringify(selector)})]`
export const texts = selector => run(`${all(selector)}.map(it => it.getAttribute("aria-label") ?? it.textContent)`)

export async function expect_texts(selector, expected) {
  const deadline = Date.now() + 20_000
  while (String(await texts(selector)) != String(expected) && Date.now() < deadline) await sleep(50)
  assert.deepEqual(await texts(selector), expected)
}

export async function click(selector, words = "") {
  const button = `${all(selector)}.find(it => it.textContent.includes("${words}"))`
  const deadline = Date.now() + 20_000
  while (!await run(`${button} != undefined`)) {
    assert(Date.now() < deadline, `there's no ${selector} ${words}`)
    await sleep(50)
  }

  await run(`${button}.click()`)
}

export async function step(times) {
  for (let turn = 0; turn < times; turn++) await click("button", "Step")
}

export async function open_sale() {
  await click("button", "Open the sale")
  await click("button", "Open it")
}

// Steps through a lot of the sale to its hammer, calls whoever moves at these turns, and goes on.
export async function sell_lot(turns) {
  const turn_count = 8 * (await texts(".seat")).length + 3
  for (let turn = 1; turn <= turn_count; turn++) {
    await step(1)
    if (turns.includes(turn)) await click(".moving .address")
  }

  await click(".onward button")
}

export async function clean_up() {
  if (browser) await kill()
  server.close()
  fs.rmSync(profile, { recursive: true, maxRetries: 5 })
}
