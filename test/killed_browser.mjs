#!/usr/bin/env node
// Plays the built site in a real Chromium, kills that, and looks at what comes back. A page test
// can only imitate a kill, and this shows that the browser really has the saves on its disk.
import assert from "node:assert/strict"
import { spawn } from "node:child_process"
import { once } from "node:events"
import fs from "node:fs"
import http from "node:http"
import os from "node:os"
import path from "node:path"
import { setTimeout as sleep } from "node:timers/promises"

const { SITE, SKIP_FILE, CHROME, CHROME_PATH, PATH } = process.env
const names = ["chromium", "chromium-browser", "google-chrome", "chrome-headless-shell"]
const on_path = PATH.split(path.delimiter).flatMap(folder => names.map(name => path.join(folder, name)))
const chromium = CHROME ?? CHROME_PATH ?? on_path.find(file => fs.existsSync(file))
if (!chromium) {
  fs.writeFileSync(SKIP_FILE, "Chromium wasn't found.")
  process.exit(0)
}

const types = { ".html": "text/html", ".js": "text/javascript", ".svg": "image/svg+xml" }
const server = http.createServer((request, response) => {
  const { pathname } = new URL(request.url, "http://site")
  const file = path.join(SITE, pathname == "/" ? "index.html" : pathname)
  if (!fs.existsSync(file)) return response.writeHead(404).end()
  response.writeHead(200, { "content-type": types[path.extname(file)] ?? "text/plain" })
  response.end(fs.readFileSync(file))
})
await once(server.listen(0, "127.0.0.1"), "listening")

const profile = fs.mkdtempSync(path.join(os.tmpdir(), "killed-browser-"))
let browser, send

async function start() {
  // Chromium won't start its sandbox as root, and it only opens our own page.
  const flags = ["--headless", "--no-sandbox", "--remote-debugging-pipe", `--user-data-dir=${profile}`]
  browser = spawn(chromium, flags, { stdio: ["ignore", "ignore", "ignore", "pipe", "pipe"], detached: true })
  const [, , , commands, replies] = browser.stdio
  const waiting = []
  let unread = "", sessionId
  replies.setEncoding("utf8").on("data", text => {
    const messages = (unread + text).split("\0")
    unread = messages.pop()
    for (const reply of messages.map(message => JSON.parse(message))) waiting[reply.id]?.(reply.result)
  })
  for (const pipe of [commands, replies]) pipe.on("error", () => {})
  send = (method, params) => new Promise(resolve => {
    commands.write(JSON.stringify({ id: waiting.push(resolve) - 1, method, params, sessionId }) + "\0")
  })

  const { targetId } = await send("Target.createTarget", { url: "about:blank" })
  sessionId = (await send("Target.attachToTarget", { targetId, flatten: true })).sessionId
}

// Every one of its processes goes at once, so none can write anything on its way out.
async function kill() {
  process.kill(-browser.pid, "SIGKILL")
  await once(browser, "close")
  browser = undefined
}

const visit = link => send("Page.navigate", { url: `http://127.0.0.1:${server.address().port}${link}` })
const run = async expression => (await send("Runtime.evaluate", { expression, returnByValue: true }))?.result.value
const all = selector => `[...document.querySelectorAll(${JSON.stringify(selector)})]`
const texts = selector => run(`${all(selector)}.map(it => it.getAttribute("aria-label") ?? it.textContent)`)

async function expect_texts(selector, expected) {
  const deadline = Date.now() + 20_000
  while (String(await texts(selector)) != String(expected) && Date.now() < deadline) await sleep(50)
  assert.deepEqual(await texts(selector), expected)
}

async function click(selector, words = "") {
  const button = `${all(selector)}.find(it => it.textContent.includes("${words}"))`
  const deadline = Date.now() + 20_000
  while (!await run(`${button} != undefined`)) {
    assert(Date.now() < deadline, `there's no ${selector} ${words}`)
    await sleep(50)
  }

  await run(`${button}.click()`)
}

async function step(times) {
  for (let turn = 0; turn < times; turn++) await click("button", "Step")
}

async function kill_and_open(link) {
  await sleep(5000)
  await kill()
  await start()
  await visit(link)
}

const attic = "/?evening=attic&seed=4"
const results = ["12 of 12", "0", "£1,500", "£310"]
const notes = ".patience .left, .beat .symbol, .beat b, .sentence"

try {
  await start()
  await visit(attic)
  await step(16)

  // Chromium writes its local storage five seconds after the first change, and then rarely.
  await sleep(6000)
  await click("button", "Open the sale")
  await click("button", "Open it")
  for (const bids of [[9, 14, 15, 16], [10, 13, 14, 15], [9, 10, 11, 14]]) {
    for (let turn = 1; turn <= 19; turn++) {
      await step(1)
      if (bids.includes(turn)) await click(".moving .address")
    }

    await click(".onward button")
  }

  await expect_texts(".results dd", results)
  await kill_and_open("/")
  await expect_texts(".gavels, .best-fee", ["3 of 3 gavels", "Best fee £310"])

  await visit("/?evening=museum&seed=9")
  await step(2)
  await sleep(6000)
  await step(5)
  await click(".moving .address")
  await click(".styles button", "Canceled")
  await expect_texts(".sentence", ["Arms with a nose rub, then bids with the next glasses fold, unless a hat tip cancels it first."])
  const played = await texts(notes)
  await kill_and_open("/?evening=museum&seed=9")
  await expect_texts(notes, played)
  await step(1)
  assert.equal((await texts(".beat")).length, 8)

  await visit(attic)
  await expect_texts(".results dd", results)
} finally {
  if (browser) await kill()
  server.close()
  fs.rmSync(profile, { recursive: true, maxRetries: 5 })
}
