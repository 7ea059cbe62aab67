#!/usr/bin/env node
// Plays the built site in a real Chromium, kills that, and looks at what comes back. A page test
// can only imitate a kill, and this shows that the browser really has the saves on its disk.
import assert from "node:assert/strict"
import { setTimeout as sleep } from "node:timers/promises"
import { clean_up, click, expect_texts, kill, open_sale, sell_lot, start, step, texts, visit } from "./support/chromium.mjs"

async function kill_and_open(link) {
  await sleep(5000)
  await kill()
  await start()
  await visit(link)
}

const attic = "/?evening=attic&seed=4"
const results = ["12 of 12", "0", "£1,500", "£310"]
const notes = ".patience .left, .beat .symbol, .beat b, .sentence"

try {
  await start()
  await visit(attic)
  await step(16)

  // Chromium writes its local storage five seconds after the first change, and then rarely.
  await sleep(6000)
  await open_sale()
  for (const bids of [[9, 14, 15, 16], [10, 13, 14, 15], [9, 10, 11, 14]]) await sell_lot(bids)
  await expect_texts(".results dd", results)
  await kill_and_open("/")
  await expect_texts(".gavels, .best-fee", ["3 of 3 gavels", "Best fee £310"])

  await visit("/?evening=museum&seed=9")
  await step(2)
  await sleep(6000)
  await step(5)
  await click(".moving .address")
  await click(".styles button", "Canceled")
  await expect_texts(".sentence", ["Arms with a nose rub, then bids with the next glasses fold, unless a hat tip cancels it first."])
  const played = await texts(notes)
  await kill_and_open("/?evening=museum&seed=9")
  await expect_texts(notes, played)
  await step(1)
  assert.equal((await texts(".beat")).length, 8)

  await visit(attic)
  await expect_texts(".results dd", results)
} finally {
  await clean_up()
}
