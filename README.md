# Coldstep

A timed, step-by-step guide to refilling a chilled vending machine in date order. It does the thinking before the door opens. It's a web page with no server, written in Stet, whose pages are experimental.

    stet run --watch    # serves it, and needs Node 22.15 or later
    stet prove          # proves its claims
    stet test           # runs its tests, some of which need Chromium
    stet release        # writes the site to site/dist

## The owner's rules

These add to the brief in SPEC.md.

- **After a visit that ends unsigned, that machine's door stays shut** until a whole wait has passed and a reading is within the limit. That wait is as long as the ended visit's, and runs from its ending, even while she prepares or the page is closed. The reading is judged by the new visit's limit and goes on its record, and a warm one starts another wait. She can replan until she takes it. Replanning, saving the limits, resetting the sample, reloading, visits elsewhere or a new day never lifts the check.
- **A closing reading is good for ten minutes,** and exactly ten passes. After that she's told why and asked for it again, with no wait first. Records that are already signed stand.
- **No visit starts on sample limits that replaced lost ones.** After an unreadable save, the warning stays until someone saves the limits, even unchanged.
- **The van can't be confirmed** while a count or a date is empty or can't be read. She's shown the field.
- **Whenever she reopens the door,** the step that she's to do next begins by sliding its shelf out.
- **The beeps' switch shows with the door open or shut.** It's off after a reload.
- **Nothing may be sold between the count and the end of the visit.** The page can't know if something is, and its steps would then be wrong, so it tells her on the count screen and the wait screen.
- A visit can't be signed after its return day, so a forgotten signature leaves it recorded as not signed off.
- There's no lower limit, so a reading of -9 °C passes.
- A clock that's set forward is believed. It ends a wait, though the temperature check is still due.
- Anyone may change the limits between visits. Each record shows the ones that it ran by.

### The route and the van

These must always hold:

- **No pack is loaded twice or lost.** Apart from her edits and resets, a van that has been confirmed changes only by losing exactly the packs loaded, once.
- **Nothing done at one machine changes another's** load, fill levels, due day, wait or check.
- **Every rule about dates, the door and signing holds at every machine.**

And these are the rest:

- The route has 1 to 20 machines, with one layout and one set of limits. A name has 1 to 40 characters once trimmed, and is unique whatever its capitals. An added machine is empty. Removing one asks first, and if it was the chosen one, the first listed is chosen.
- A machine is due on its last visit's return day, if that visit was signed. The list has those not signed off, then those never visited, then the rest by due day. Ties go by name, ignoring capitals.
- Each machine keeps its own load, counts, return day and fill levels, and its own wait and check. Choosing another takes back the confirmations and any plan that she hasn't begun.
- From the first opening or reading until the visit ends, no tab can change the route, the chosen machine, the van or the fill levels.
- There's one van, confirmed at every visit. Editing it, even from Route, takes back its confirmation and any plan that she hasn't begun.
- When a visit ends, signed or not, the packs in the load steps marked done come off the van, from the first batch listed of their food and date. A batch that this empties disappears. Pulled packs never go in.
- Once confirmed or edited, the van isn't a sample, and no new day changes its dates. An expired batch stays, so marked, until she removes it.
- New packs bring a spiral up to its fill level, from 0 to 6, and no further. Good packs are never pulled to meet it. Changing it takes back that shelf's tray. *Short* is the packs missing from the levels.
- Records has the route's last 200 visits, each under the name that its machine had then, even once that's removed. A machine's load, due day and check outlive its records.
- *Reset the sample* replaces only the van, and the chosen machine's load, counts and return day.

## Using it

1. **Count** what's left in each spiral, through the glass. *Edit dates* corrects one that doesn't match its record.
2. **Next visit:** pick the day, having seen how much food each choice would cost.
3. **Van stock:** correct the sample delivery to match your labels.
4. **Lay out** a tray for each shelf, as drawn.
5. **Load.** Read ahead if you like, open the door, and follow the numbered steps. When the allowance is spent, the guide has you shut the door, wait and check the temperature.
6. **Sign off** after the closing temperature. The record can be printed, and the next visit starts from this load.

*Limits* has the allowance, the wait and the warmest reading allowed. They start as samples, and aren't food safety advice. To see a wait quickly, set both times to 10 seconds. *Records* has the last 50 visits, and resets the sample machine. Everything is kept in this browser only.

## The rules that it keeps

These are **proved**, for every input:

- No planned spiral has a later date ahead of an earlier one, a pack dated before the return day, or more than six packs. Each old pack is kept just once if it will last, and pulled just once if it won't. (`refill.stet`)
- A visit starts if and only if its counts, return day, van stock and trays are all confirmed, and the limits aren't lost. Its plan is for those entries. It takes what's left to be the back of the last load. It loads no more packs of a date than the van's batches have, takes the earliest that last, and leaves a coil empty only when those have run out. Changing an entry takes back the confirmations that depended on it. A new day keeps her counts, and keeps the van stock unless it's unconfirmed and all the same as the sample. (`prep.stet`, `logbook.stet`)
- Each spiral that has packs to pull or move gets one step for that, and then one to load it if it has new packs. (`steps.stet`)
- At each move, the door timer gains exactly the time for which the door has stood open since the last, and all of that comes off the allowance. Only opening or shutting the door starts or stops it, so going back a step doesn't, and a visit can't end with the door open. (`visit.stet`, `logbook.stet`)
- From when the door is first opened or a reading is taken until the visit ends, no method of the logbook drops the visit, winds its timer back, or changes its plan or limits. (`logbook.stet`)
- A step can be marked done only with the door open and some allowance left. Within a visit, a door that's shut with its allowance spent can't be opened until a whole wait has passed and a reading is within the limit. A warm reading starts another wait. (`visit.stet`, `door.stet`)
- After an unsigned visit, the next starts with a check due and the rest of the ended visit's wait, however often it's planned again. Its door can't be opened until that wait has passed and a reading is within its limit. After a signed visit, it starts with neither. (`logbook.stet`)
- A visit can be signed off if and only if its return day hasn't passed, every step is done, the door is shut, and the latest reading is within the limit, at most ten minutes old, and taken since the door was last open. Its limits are the ones last saved. (`visit.stet`, `door.stet`, `logbook.stet`)
- No step can be marked done, and no visit signed off, if its plan keeps or loads a pack dated before today. (`logbook.stet`)
- When a visit ends, even part way, the next one's last load is what the steps marked done have left, coil by coil. After a signed visit, that's in date order, has no gaps, and lasts until the return day. (`visit.stet`, `logbook.stet`)
- A logbook that replaces a lost one has no visit until its limits are saved. Noticing the loss is only tested. (`logbook.stet`)
- Only saving the limits changes them. A record is dropped only when it's the oldest of 50 and another is added. (`logbook.stet`)

**The proofs stop** at the logbook, and are about calls that return. They take the days, times, moves and entries that they're given, and don't cover the screens, or `store.stet`, which passes those on. Time that the clock has gone back counts as none.

These are **only tested**:

- That doing what the steps' words say gives the planned spiral. A model driver reads them and obeys. She also works a model machine through sales and several visits that end at any step, and its coils are compared with the logbook's. (`instructions.tests`, `rounds.tests`)
- That the page tells the logbook the right time, and notices a clock that's set back, whether it's open, suspended, closed or in two tabs. (`store.tests`)
- That the page notices a save that it can't read, whenever the damage is done, and warns until the limits are saved. (`lost_limits.tests`)
- That a logbook saved by the first release is read as it was, and that a record already signed on an old reading stands.
- That an unreadable van entry stops her, and that a step slides its shelf out just when it's in. (`van_screen.tests`, `step_screen.tests`)
- A record's door log, and its counts of packs pulled and loaded.
- All that the page draws and its buttons do, including reloads, two tabs at once, double taps, bad entries and what a printout holds.

A saved logbook is **checked as it's read** against the claims on its types, such as a plan's order and a signature's reading. That doesn't check again that its plan is the one for its counts and van stock, or that its visit has the saved limits. One that can't be read gives way to the sample machine and limits, with a warning. Its records are lost, and with them any wait or check that was due.

A visit that an earlier release planned after an unsigned one gets the wait and the check, unless she had already begun it. Limits that such a release replaced and then saved over count as saved. A rollback would forget that limits are lost, and the first release can't read a logbook that records an empty coil.

No test listens to the beeps. Past its return day, a visit has no beeps or switch. The page has no sensors, so it believes what it's told about the door, the labels and the temperature. If the clock is set back while the page is closed or the device is asleep, the timer goes on from what it showed when the page was left, and may miss the time in between. So may a reading's age. If it's set back after an unsigned visit, a plan that's confirmed later may get up to the whole wait again.

## Where the brief was silent

- Food may be sold on its use-by day, so a pack dated the day of the return stays. The return has to be after today.
- A reading exactly at the limit passes. There's no lower limit, but one outside -10 to 50 °C is refused as a slip.
- The timer runs until you say that the door is shut, even with the page closed. Shutting it early holds the timer, but earns no new allowance.
- A visit that can't be finished can be ended with a reason. It's recorded as *not* signed off, and only the steps marked done count toward the machine's load.
- Such a visit can leave gaps in a spiral. They're recorded coil by coil, and come forward as packs are sold. A count can't show a turn that sold nothing, so you're asked to check that spiral's coils, and *Edit dates* can correct them.
- After midnight, a plan that wasn't begun keeps its entries, but has to be confirmed again. Only a sample delivery that she hasn't touched gets new dates.
- A visit that's still under way on its return day shows a warning. After that day, it can only be ended as not signed off.
- A use-by date that's entered for over three weeks away is questioned, but allowed. An entry in the van that can't be read isn't saved. If she leaves the screen, the earlier one comes back, and has to be confirmed again.

## The code

In site/src, the rules have no vars or views: `refill`, `steps`, `instructions`, `door`, `visit`, `prep`, `slips` and `logbook`. `store` saves the logbook and tells it the time, which it gets from the port in `device_clock`. Each screen has a file of its own.

It uses Stet's look, icons, dialogs, tabs and data table. It leaves out extra/sortable, since the order of packs is never the driver's choice, and extra/zoomable, since each drawing fits a phone. It has no toasts, because a warning has to stay until it's dealt with, and no tooltips or shortcuts, because it's worked with one thumb.
