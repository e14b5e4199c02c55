#!/usr/bin/env node
// Plays the built site in Chromium, for what page tests leave out: each tab's own, late copy of the
// storage, and the pages that Back and Forward bring back alive. An argument picks cases by name.
import assert from "node:assert/strict"
import { spawn } from "node:child_process"
import { once } from "node:events"
import { mkdtemp, readFile, rm } from "node:fs/promises"
import { createServer } from "node:http"
import { tmpdir } from "node:os"
import { extname, join } from "node:path"
import { setTimeout as sleep } from "node:timers/promises"

// A square is written as its row and its column, which count from 1, as in "12 24".
const cases = {
  async "a slow hint takes away no star that's won meanwhile"(open) {
    const busy = await open(
      "?dam=own-LADDER..G-O..OX.GAL-.O...TO.A-O..BAH.AD-.AS..A..E-IMPACT.B.-..A..CLAP-ENRICH.M.-R5",
    )
    await busy.shows("Melts", "0")
    const other = await open("?dam=1")
    await other.melt("12 24")
    const hint = busy.press("Hint")
    await sleep(300)
    await other.melt("35")
    await hint
    await busy.shows("News", /^Melt the/)
    await sleep(300)
    await other.reload()
    await other.shows("Melts", "3")
    await other.shows("Best", "3 of 3 stars")
  },

  async "Back has the melts that were made since"(open) {
    const tab = await open("?dam=2")
    await tab.shows("Melts", "0")
    await tab.visit("")
    await tab.melt("13 31")
    await tab.go(-1)
    await tab.shows("Melts", "2")
    await tab.press("Hint")
    await tab.reload()
    await tab.shows("Melts", "2")
  },

  async "Back has the help that was had since"(open) {
    const tab = await open("?dam=2")
    await tab.melt("13 31")
    await tab.visit("")
    await tab.press("Hint")
    await tab.shows("News", "Melt the N in row 4, column 1. It’s the last one.")
    await tab.go(-1)
    await tab.melt("41")
    await tab.shows("News", /3 melts, right on par, with help/)
    await tab.shows("Best", "2 of 3 stars")
  },

  async "however a page comes back, its dam has the melts and help that were last saved"(open) {
    const tab = await open("?dam=2")
    const trips = {
      async back(change) {
        await tab.visit("")
        await change(tab)
        await tab.go(-1)
      },
      async forward(change) {
        await tab.visit("")
        await tab.shows("Title", "Hornet Gap")
        await tab.go(-1)
        await change(tab)
        await tab.go(1)
      },
      async "from another site, past another tab's move"(change) {
        await tab.leave("Page.navigate", { url: "data:text/html,Another site" })
        const other = await open("?dam=2")
        await change(other)
        await other.send("Page.close")
        await tab.go(-1)
      },
      async "by way of the workshop"(change) {
        await tab.press("Edit a copy")
        await tab.visit("")
        await change(tab)
        await tab.go(-1)
        await tab.press("Back to the game")
      },
    }

    for (const trip of Object.values(trips)) {
      await tab.press("Start over")
      await trip(async there => {
        await there.melt("13")
        await there.press("Hint")
      })
      await tab.shows("Melts", "1")
      await tab.melt("31 41")
      await tab.shows("News", /right on par, with help/)

      await trip(there => there.press("Start over"))
      await tab.shows("Melts", "0")
      await tab.melt("13 31 41")
      await tab.shows("News", /right on par\./)
    }
  },

  async "Back has the draft that was last saved"(open) {
    const tab = await open("?dam=2")
    await tab.press("Edit a copy")
    await tab.visit("?workshop&again")
    await tab.press("Clear")
    await tab.go(-1)
    await tab.shows("News", "Water already reaches the village.")
  },

  async "homemade links that are opened together are all listed"(open) {
    const first = await open("?dam=1")
    await first.shows("Melts", "0")
    const dams = [
      "HAPPY.ART-.....A...-BIRTHDAY.-R8",
      "WARRANT-.......-PATTERN-R6",
      "PLANET-......-SUNLIT-L4",
      "HORNET-O..E.H-R..A.E-NEARLY-L3",
      "HEART-.....-PLANT-L3",
      "PLANET-......-SUNLIT-L5",
    ]
    const tabs = await Promise.all(dams.map(dam => open(`?dam=own-${dam}`, { background: true })))
    for (const tab of tabs) await tab.shows("Title", "Homemade dam")
    await first.press("Dams")
    await first.shows("Homemade", 6)
  },
}

// How each thing that a case looks at is read from the page.
const readings = {
  Melts: `document.querySelector(".score dd").textContent`,
  Best: `document.querySelector(".score .stars").ariaLabel`,
  News: `document.querySelector("aside [role=status]").textContent`,
  Title: `document.querySelector(".heading h2").textContent`,
  Homemade: `document.querySelectorAll(".homemade li").length`,
}

// Tries until it works, since the page may be loading or checking a dam.
async function soon(attempt) {
  for (const end = Date.now() + 30_000; ; await sleep(50)) {
    try {
      return await attempt()
    } catch (error) {
      if (Date.now() > end) throw error
    }
  }
}

class Tab {
  constructor(sessionId) {
    this.send = (method, params) => send(method, params, sessionId)
  }

  async run(expression) {
    const reply = await this.send("Runtime.evaluate", { expression, returnByValue: true })
    if (reply.exceptionDetails) throw new Error(`in the page: ${expression}`)
    return reply.result.value
  }

  // Until a dam is open, the page has a stand-in, behind a dialog.
  onceOpen(expression) {
    return this.run(`if (!location.search || document.querySelector(".checking")) throw "not open";
      ${expression}`)
  }

  shows(name, expected) {
    const check = expected instanceof RegExp ? assert.match : assert.equal
    return soon(async () => check(await this.onceOpen(readings[name]), expected))
  }

  press(label) {
    const buttons = `[...document.querySelectorAll("button")]`
    return soon(() => this.onceOpen(`${buttons}.find(it => it.innerText == "${label}").click()`))
  }

  async melt(squares) {
    for (const [row, column] of squares.split(" ")) {
      const square = `document.querySelector("#square-${row}-${column - 1}")`
      await soon(() => this.onceOpen(`${square}.click()`))
    }
  }

  // Waits until the page that was showing has gone.
  async leave(method, params) {
    const page = await this.run("performance.timeOrigin")
    await this.send(method, params)
    await soon(async () => assert.notEqual(await this.run("performance.timeOrigin"), page))
  }

  reload() {
    return this.leave("Page.reload")
  }

  visit(address) {
    return this.leave("Page.navigate", { url: site + address })
  }

  // Back or Forward, to a page that was loaded by itself.
  async go(steps) {
    const { entries, currentIndex } = await this.send("Page.getNavigationHistory")
    await this.leave("Page.navigateToHistoryEntry", { entryId: entries[currentIndex + steps].id })
  }
}

const types = { ".html": "text/html", ".js": "text/javascript", ".css": "text/css" }
const server = createServer(async (request, response) => {
  const path = new URL(request.url, site).pathname.replace(/^\/$/, "/index.html")
  const body = await readFile(join(process.env.SITE, path)).catch(() => null)
  response.writeHead(body ? 200 : 404, { "content-type": types[extname(path)] ?? "image/svg+xml" })
  response.end(body)
}).listen(0, "127.0.0.1")
await once(server, "listening")
const site = `http://127.0.0.1:${server.address().port}/`

const profile = await mkdtemp(join(tmpdir(), "real-tabs-"))
const flags = ["--headless", "--remote-debugging-pipe", "--mute-audio", "--window-size=500,500"]
if (process.getuid() == 0) flags.push("--no-sandbox")
const chromium = spawn(
  process.env.CHROME_PATH ?? process.env.CHROME ?? "chromium",
  [...flags, `--user-data-dir=${profile}`],
  { stdio: ["ignore", "ignore", "ignore", "pipe", "pipe"] },
)

// Chromium ends when its pipe closes.
setTimeout(() => assert.fail("the cases took too long"), 300_000).unref()

const waiting = new Map()
let lastId = 0
let unread = ""
chromium.stdio[4].setEncoding("utf8").on("data", text => {
  const messages = (unread + text).split("\0")
  unread = messages.pop()
  for (const message of messages.map(it => JSON.parse(it))) waiting.get(message.id)?.(message)
})

async function send(method, params = {}, sessionId) {
  const id = ++lastId
  chromium.stdio[3].write(JSON.stringify({ id, method, params, sessionId }) + "\0")
  const reply = await new Promise(resolve => waiting.set(id, resolve))
  if (reply.error) throw new Error(`${method}: ${reply.error.message}`)
  return reply.result
}

for (const [name, play] of Object.entries(cases)) {
  if (!name.includes(process.argv[2] ?? "")) continue

  // Each case has a browser of its own, with nothing saved.
  const { browserContextId } = await send("Target.createBrowserContext")
  async function open(address, { background = false } = {}) {
    const url = site + address
    const { targetId } = await send("Target.createTarget", { url, browserContextId, background })
    return new Tab((await send("Target.attachToTarget", { targetId, flatten: true })).sessionId)
  }

  try {
    await play(open)
    console.log(`passed: ${name}`)
  } catch (error) {
    console.log(`FAILED: ${name}\n${error.message}`)
    process.exitCode = 1
  }

  await send("Target.disposeBrowserContext", { browserContextId })
}

send("Browser.close")
await once(chromium, "exit")
await rm(profile, { recursive: true, maxRetries: 10 })
server.close()
