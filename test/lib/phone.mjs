// Drives the built site in Chromium as a phone whose processor can be slowed, which a page test
// can't do. Its clock starts on Monday 1 March 2027.
import { spawn } from "node:child_process"
import { once } from "node:events"
import { mkdtemp, readFile, rm } from "node:fs/promises"
import { createServer } from "node:http"
import { tmpdir } from "node:os"
import { extname, join } from "node:path"
import { setTimeout as sleep } from "node:timers/promises"

const saveKey = "stet-account/:unsent/logbook"
const types = { ".html": "text/html", ".js": "text/javascript", ".svg": "image/svg+xml" }

async function serve(site) {
  const server = createServer(async (request, response) => {
    const file = join(site, request.url === "/" ? "index.html" : request.url)
    const body = await readFile(file).catch(() => null)
    response.writeHead(body ? 200 : 404, { "content-type": types[extname(file)] ?? "text/plain" })
    response.end(body)
  })
  await once(server.listen(0, "127.0.0.1"), "listening")
  return server
}

// Returns a function that sends a command of the DevTools protocol, and waits for its answer.
function connect(chromium) {
  const waiting = new Map()
  let lastId = 0, unread = ""
  chromium.stdio[4].setEncoding("utf8").on("data", text => {
    const messages = (unread + text).split("\0")
    unread = messages.pop()
    for (const message of messages.map(it => JSON.parse(it))) waiting.get(message.id)?.(message)
  })
  return (method, params, sessionId) => new Promise((resolve, reject) => {
    waiting.set(++lastId, ({ result, error }) =>
      error ? reject(new Error(`${method}: ${error.message}`)) : resolve(result))
    chromium.stdio[3].write(JSON.stringify({ id: lastId, method, params, sessionId }) + "\0")
  })
}

function shiftClock(ms) {
  const Real = Date
  globalThis.Date = class extends Real {
    constructor(...parts) { super(...(parts.length ? parts : [Real.now() + ms])) }
    static now() { return Real.now() + ms }
  }
}

// This runs in the page. A dialog hides the controls behind it.
function control(label) {
  const scope = [...document.querySelectorAll("dialog[open]")].at(-1) ?? document
  const found = [...scope.querySelectorAll("button, input")].find(it =>
    (it.ariaLabel ?? it.labels[0]?.textContent ?? it.textContent).trim() === label)
  if (!found) throw new Error(`nothing is called "${label}"`)
  return found
}

class Phone {
  constructor(send, address) { Object.assign(this, { send, address }) }

  async run(code, ...values) {
    const expression = `${control}; (${code})(...${JSON.stringify(values)})`
    const { result, exceptionDetails } =
      await this.send("Runtime.evaluate", { expression, awaitPromise: true, returnByValue: true })
    if (exceptionDetails) throw new Error(result.description)
    return result.value
  }

  // Waits until the page has shown all that it has to, and then for that many milliseconds.
  async rest(ms) {
    await this.run(async () => { for (const _ of [1, 2, 3]) await new Promise(requestAnimationFrame) })
    await sleep(ms)
  }

  async load() {
    await this.send("Page.navigate", { url: this.address })
    await this.run(async () => {
      while (document.readyState !== "complete") await new Promise(requestAnimationFrame)
    })
    await this.rest(200)
  }

  async logbook() { return JSON.parse(await this.run(key => localStorage.getItem(key), saveKey)) }

  async loadWith(logbook) {
    await this.run((key, text) => localStorage.setItem(key, text), saveKey, JSON.stringify(logbook))
    await this.load()
  }

  slowBy(rate) { return this.send("Emulation.setCPUThrottlingRate", { rate }) }

  resize(width, height) {
    return this.send("Emulation.setDeviceMetricsOverride", { width, height, deviceScaleFactor: 1, mobile: true })
  }

  texts(selector) {
    return this.run(it => [...document.querySelectorAll(it)].map(found => found.textContent), selector)
  }

  // Taps where the control is now, at each of these times. Like a finger, it doesn't wait for the
  // page.
  async tap(label, times = [0]) {
    const point = await this.run(it => {
      control(it).scrollIntoView({ block: "nearest" })
      const box = control(it).getBoundingClientRect()
      return { x: box.x + box.width / 2, y: box.y + box.height / 2 }
    }, label)
    const start = Date.now()
    await Promise.all(times.map(async time => {
      await sleep(time)
      const timestamp = (start + time) / 1000
      await Promise.all([
        this.send("Input.dispatchTouchEvent", { type: "touchStart", touchPoints: [point], timestamp }),
        this.send("Input.dispatchTouchEvent", { type: "touchEnd", touchPoints: [], timestamp }),
      ])
    }))
    await this.rest(0)
  }

  // She pauses first, so this isn't taken for the rest of a double tap.
  async press(label, times) {
    await this.rest(550)
    await this.tap(label, times)
  }

  fill(label, text) {
    return this.run((it, value) => {
      Object.assign(control(it), { value })
      for (const type of ["input", "change"]) control(it).dispatchEvent(new Event(type, { bubbles: true }))
    }, label, text)
  }
}

export async function withPhone(site, use) {
  const [server, profile] = [await serve(site), await mkdtemp(join(tmpdir(), "coldstep-"))]
  const chromium = spawn(
    process.env.CHROME_PATH ?? process.env.CHROME ?? "chromium",
    ["--headless", "--no-sandbox", "--lang=en-US", "--remote-debugging-pipe", `--user-data-dir=${profile}`],
    { stdio: ["ignore", "ignore", "ignore", "pipe", "pipe"] },
  )
  const send = connect(chromium)
  try {
    const { targetId } = await send("Target.createTarget", { url: "about:blank" })
    const { sessionId } = await send("Target.attachToTarget", { targetId, flatten: true })
    const address = `http://127.0.0.1:${server.address().port}/`
    const phone = new Phone((method, params) => send(method, params, sessionId), address)
    const source = `(${shiftClock})(${Date.UTC(2027, 2, 1, 9) - Date.now()})`
    await phone.send("Page.enable")
    await phone.send("Page.addScriptToEvaluateOnNewDocument", { source })
    await phone.send("Emulation.setTimezoneOverride", { timezoneId: "UTC" })
    await phone.send("Emulation.setTouchEmulationEnabled", { enabled: true })
    await phone.resize(390, 844)
    await phone.load()
    return await use(phone)
  } finally {
    send("Browser.close")
    await once(chromium, "exit")
    server.close()
    await rm(profile, { recursive: true, maxRetries: 5 })
  }
}
