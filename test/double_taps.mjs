#!/usr/bin/env node
// Two phones go through the guide side by side. One is tapped once on each button. The other stalls
// after each press, and is tapped again meanwhile. They have to show and save the same.
import { deepEqual } from "node:assert/strict"
import { isDeepStrictEqual } from "node:util"
import { withPhone } from "./lib/phone.mjs"

const shelves = ["A", "B", "C", "D"]

const enter = (field, text) => phone => phone.fill(field, text)

// This saves doing the steps before it.
const skipTo = step => async phone => {
  const logbook = await phone.logbook()
  Object.assign(logbook.visit, { done: step - 1, showing: step - 1 })
  await phone.loadWith(logbook)
}

// That's enough to spend the allowance, or to end a wait.
const skip90Seconds = async phone => {
  const logbook = await phone.logbook()
  logbook.visit.door.clock = new Date(Date.parse(logbook.visit.door.clock) - 90_000).toISOString()
  await phone.loadWith(logbook)
}

const toVan = [
  ...shelves.map(shelf => `Shelf ${shelf} is right`),
  enter("Next visit date", "2027-03-04"), "Check the van",
]
const toStep1 = [
  "The van matches", ...shelves.map(shelf => `Tray ${shelf} is laid out`), "Open the door",
]

const journeys = [
  [
    ...toVan, "Remove A2 batch 1", "Add a batch for A1", ...toStep1, "Done",
    "Shut it early", "Open the door", skip90Seconds, "The door is shut", "Can't finish this visit?",
    "No, it's still to do", enter("What went wrong?", "Jammed"), "End the visit",
    "Start the next visit",
  ],
  [
    ...toVan, ...toStep1, skipTo(19), skip90Seconds, "The door is shut", "Yes, I finished it",
    skip90Seconds, enter("Temperature in °C", "4"), "Record it", enter("Your name", "Ada"),
    "Sign the record", "Route", "Move Sample machine", "Save",
  ],
  [
    "Edit dates in A1", "Save", "Limits", "Save", "Records", "Reset the sample", "Reset", "Route",
    enter("New machine's name", "Library"), "Add machine",
    enter("New machine's name", "Works"), "Add machine", "Rename Works", "Save", "Remove Library",
    "Remove it", "Edit the van", "Remove A2 batch 1", "Back to the route", "Choose Works",
  ],
]

function stall() {
  for (const end = performance.now() + 600; performance.now() < end;);
}

const times = new Set(["clock", "elapsed", "total_open", "allowance_used", "wait_left", "at", "shut"])

async function state(phone) {
  const shown = await phone.run(() => document.body.innerText.replace(/\d+:\d\d/g, "").split("\n"))
  const saved = JSON.stringify(await phone.logbook(), (key, value) => times.has(key) ? 0 : value)
  return { shown, saved }
}

async function follow(journey, once, twice) {
  for (const step of journey) {
    if (typeof step === "function") {
      await Promise.all([step(once), step(twice)])
      continue
    }

    await twice.run(`() => addEventListener("click", ${stall}, { once: true })`)
    await Promise.all([once.press(step), twice.press(step, [0, 150])])
    const [got, wanted] = [await state(twice), await state(once)]
    if (!isDeepStrictEqual(got, wanted)) return [`A double tap on "${step}" did something else.`]
  }

  return []
}

const { SITE } = process.env
const faults = await Promise.all(journeys.map(journey =>
  withPhone(SITE, once => withPhone(SITE, twice => follow(journey, once, twice)))))
deepEqual(faults.flat(), [])
