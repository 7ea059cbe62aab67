#!/usr/bin/env node
// A page test's browser always copies, so this has a real Chromium refuse to.
import { clean_up, click, expect_texts, open_sale, sell_lot, send, start, step, visit } from "./support/chromium.mjs"

try {
  await start()
  await visit("/?evening=midnight&seed=7")
  await step(24)
  await open_sale()
  for (let lot = 1; lot <= 3; lot++) await sell_lot([])
  await send("Browser.setPermission", { permission: { name: "clipboard-write" }, setting: "denied" })
  await click("button", "Copy link for a friend")
  await expect_texts(".toast > span", ["This browser wouldn't copy it. The link is in the address bar."])
} finally {
  await clean_up()
}
