#!/usr/bin/env node
// With 200 records and a slowed processor, a double tap does what one tap does.
import { deepEqual } from "node:assert/strict"
import { readFile } from "node:fs/promises"
import { withPhone } from "./lib/phone.mjs"

const [record] = JSON.parse(await readFile("site/src/golden/two_visits.json", "utf8")).history
const shelves = ["A", "B", "C", "D"]

async function prepare(phone) {
  for (const shelf of shelves) await phone.press(`Shelf ${shelf} is right`)
  await phone.fill("Next visit date", "2027-03-04")
  for (const button of ["Check the van", "The van matches"]) await phone.press(button)
  for (const shelf of shelves) await phone.press(`Tray ${shelf} is laid out`)
}

async function progress(phone) {
  const { visit } = await phone.logbook()
  return [visit.done, ...await phone.texts(".step-title, .door-state")]
}

await withPhone(process.env.SITE, async phone => {
  await prepare(phone)
  const planned = { ...await phone.logbook(), history: Array(200).fill(record) }
  for (const rate of [10, 20]) {
    await phone.loadWith(planned)
    await phone.slowBy(rate)
    await phone.press("Open the door", [0, 150])
    deepEqual(await progress(phone), [0, "Open", "Pull 2 from A1, and move 2"])
    await phone.press("Done", [0, 150])
    deepEqual(await progress(phone), [1, "Open", "Load 4 into A1"])
    await phone.press("Done")
    deepEqual(await progress(phone), [2, "Open", "Move 2 in A2"])

    // She taps again, since the next step is slow to show.
    await phone.press("Done", [0, 150, 450])
    deepEqual(await progress(phone), [3, "Open", "Load 4 into A2"])
    await phone.slowBy(1)
  }

  // Quick taps on a counter are meant, and all count.
  await phone.loadWith({ ...planned, visit: null, prep: { ...planned.prep, counted: [] } })
  await phone.slowBy(20)
  await phone.press("One fewer in A1", [0, 150, 300])
  deepEqual(await phone.texts("output"), ["1 left", "2 left", "0 left"])
})
