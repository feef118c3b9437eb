# Coldstep

A timed, step-by-step guide to refilling a route of chilled vending machines from one van, in date order. It does the thinking before the door opens. It's a web page with no server, written in Stet, whose pages are experimental.

    stet run --watch    # serves it, and needs Node 22.15 or later
    stet prove          # proves its claims
    stet test           # runs its tests, some of which need Chromium
    stet test --scripts # also taps the built site on a slowed phone
    stet release        # writes the site to site/dist

## The owner's rules

These add to the brief in SPEC.md.

- **After a visit that ends unsigned, that machine's door stays shut** until a whole wait has passed and a reading is within the limit. That wait is as long as the ended visit's, and runs from its ending, even while she prepares or the page is closed. The reading is judged by the new visit's limit and goes on its record, and a warm one starts another wait. She can replan until she takes it. Replanning, saving the limits, resetting the sample, reloading, visits elsewhere or a new day never lifts the check.
- **A closing reading is good for ten minutes,** and exactly ten passes. After that she's told why and asked for it again, with no wait first. Records that are already signed stand.
- **No visit starts on sample limits that replaced lost ones.** After an unreadable save, the warning stays until someone saves the limits, even unchanged.
- **The van can't be confirmed** while a count or a date is empty or can't be read. She's shown the field. It's never confirmed with a date other than the one that its field showed.
- **No date field keeps a day that it only passed through** on the way to an unreadable one.
- **Once she has shut the door with the allowance spent, she's asked whether she finished the step that was next.** Yes marks that one step done. No leaves it to do, and so does reopening the door. Ending the visit needs an answer first. She answers once for each such shutting, and isn't asked after shutting it early, or past the return day. If that was the last step, a good reading after the wait serves as the closing one. This is the only exception to marking steps with the door open and allowance left.
- **A step is marked done only when she says so,** and one press marks one at most. Her answer about a step never changes the door timer, a wait or a check.
- **Whenever she reopens the door,** the step that she's to do next begins by sliding its shelf out.
- **A double tap does what one tap does,** however slow the phone, on every button that confirms or removes something. A tap on a step that has shown for a second always counts.
- **With the door open, a step's words come before *Done*.** At 390 × 664 and 375 × 553, each of the sample's steps shows its title, all its lines, the timer and *Done* without scrolling, and at 390 × 664 its drawing too. Where the words can't fit, she has to pass the last line to reach *Done*.
- **The beeps' switch shows with the door open or shut.** It's off after a reload.
- **Nothing may be sold between the count and the end of the visit.** The page can't know if something is, and its steps would then be wrong, so it tells her on the count screen and the wait screen.
- **A visit may not be put off beyond the earliest use-by date in its machine.**
- A visit can't be signed after its return day, so a forgotten signature leaves it recorded as not signed off.
- There's no lower limit, so a reading of -9 °C passes.
- A clock that's set forward is believed. It ends a wait, though the temperature check is still due.
- Anyone may change the limits between visits. Each record shows the ones that it ran by.

### The route and the van

These must always hold:

- **No pack is loaded twice or lost.** Apart from her edits and resets, a van that has been confirmed changes only by losing exactly the packs loaded, once.
- **Nothing done at one machine changes another's** load, fill levels, due day, wait or check.
- **Every rule about dates, the door and signing holds at every machine.**
- **Moving a due day changes no record, no pack in a machine or the van, and no other machine's due day.**
- **Moving a due day never lifts a wait or a check.**

And these are the rest:

- The route has 1 to 20 machines, with one layout and one set of limits. A name has 1 to 40 characters once trimmed, and is unique whatever its capitals. An added machine is empty. Removing one asks first, and if it was the chosen one, the first listed is chosen.
- A machine that owes a check can still be removed, since a broken one may be taken away. The warning that its check is forgotten is enough.
- A machine is due on its last visit's return day, if that visit was signed, unless she has moved it since. The list has those not signed off, then those never visited, then the rest by due day. Ties go by name, ignoring capitals.
- A machine that has a due day is marked if, by her counts and dates, it holds a pack dated before that day or before today. The mark gives the earliest date, and says if it has passed. It changes no due day, nor the list's order.
- Each machine that has a due day has *Move*, whether or not it's chosen. She can bring the visit forward, as far as today, or put it off. An empty or unreadable date is refused, and so is one before today. Whenever a day is refused, she's told why, and nothing changes. If that's for food that has already expired, she's told that the machine needs a visit.
- A move keeps the chosen machine, her entries and confirmations, and any plan that she hasn't begun. The machine's next visit sets its due day afresh. A signed record shows and prints the day that she signed for.
- Each machine keeps its own load, counts, return day and fill levels, and its own wait and check. Choosing another takes back the confirmations and any plan that she hasn't begun.
- From the first opening or reading until the visit ends, no tab can change the route, a due day, the chosen machine, the van or the fill levels.
- There's one van, confirmed at every visit. Editing it, even from Route, takes back its confirmation and any plan that she hasn't begun.
- When a visit ends, signed or not, the packs in the load steps marked done come off the van, from the first batch listed of their food and date. A batch that this empties disappears. Pulled packs never go in.
- Once confirmed or edited, the van isn't a sample, and no new day changes its dates. An expired batch stays, so marked, until she removes it.
- New packs bring a spiral up to its fill level, from 0 to 6, and no further. Good packs are never pulled to meet it. Changing it takes back that shelf's tray. *Short* is the packs missing from the levels.
- Records has the route's last 200 visits, each under the name that its machine had then, even once that's removed. A machine's load, due day and check outlive its records.
- *Reset the sample* replaces only the van, and the chosen machine's load, counts and return day.

## Using it

*Route*, beside the chosen machine's name, lists the machines, and marks any whose food won't last. There you can choose, add, rename or remove one, *Move* its due day, and edit the van at the depot. At each machine:

1. **Count** what's left in each spiral, through the glass. *Edit dates* corrects one that doesn't match its record, and *Fill to* sets its level.
2. **Next visit:** pick the day, having seen how much food each choice would cost.
3. **Van stock:** check the van against its labels. At first it's a sample delivery.
4. **Lay out** a tray for each shelf, as drawn.
5. **Load.** Read ahead if you like, open the door, and follow the numbered steps. When the allowance is spent, the guide has you shut the door, say whether you finished the step, wait and check the temperature.
6. **Sign off** after the closing temperature. The record can be printed, and this machine's next visit starts from this load. With several machines, *Start the next visit* leads to Route.

*Limits* has the allowance, the wait and the warmest reading allowed. They start as samples, and aren't food safety advice. To see a wait quickly, set both times to 10 seconds. *Records* has the route's last 200 visits, can be narrowed to one machine, and resets the sample. Everything is kept in this browser only.

## The rules that it keeps

The *logbook* is all that the page saves: the route, the van, the limits, the visit and the records. A visit is *under way* from when its door is first opened or a reading is taken, until it ends.

These are **proved** of the logbook, for every input.

**The plan** (`refill.stet`, `steps.stet`, `prep.stet`, `logbook.stet`)

- No planned spiral has a later date ahead of an earlier one, a pack dated before the return day, or more than six packs. New packs never take one past its fill level.
- Each old pack is kept just once if it will last, and pulled just once if it won't. The old packs are taken to be the back of the last load, as many as she counted.
- A plan loads no more packs of a date than the van has, and takes the earliest that last. It leaves a spiral short of its level only when those have run out.
- A spiral gets one step to pull or move old packs, if it needs that, and then one to load new packs, if it has any.
- A visit starts if and only if its counts, return day, van stock and trays are all confirmed, and the limits aren't lost. Its plan is for those entries.
- Changing an entry takes back the confirmations that depended on it. A new day keeps her counts and levels.

**The door and signing** (`door.stet`, `visit.stet`, `logbook.stet`)

- The door timer gains exactly the time for which the door stands open, and all of that comes off the allowance. Only opening or shutting the door starts or stops it, so going back a step doesn't. A visit can't end with the door open.
- While a visit is under way, nothing drops it or winds its timer back. Nothing changes its plan, its limits, the route, the chosen machine, the van or the fill levels.
- A step is marked done only by *Done*, with the door open and some allowance left, or by a yes that she owes. Either marks just the next step.
- She owes an answer from when she shuts the door with the allowance spent and a step to do, until she gives it or reopens the door, and at no other time. Up to its return day, a visit can't end while she owes one. After that day, an answer does nothing.
- An answer leaves the door timer, the wait, the check and the reading as they would be without it.
- A door that's shut with its allowance spent can't be opened again in that visit until a whole wait has passed and a reading is within the limit. A warm reading starts another wait.
- After an unsigned visit, the next at that machine can't open the door until the ended visit's wait has passed and a reading is within the new visit's limit, however often she replans. After a signed visit, the next starts with no wait or check.
- A visit can be signed off if and only if its return day hasn't passed, every step is done, the door is shut, and the latest reading is within the limit, at most ten minutes old, and taken since the door was last open.
- No step can be marked done, and no visit signed off, if its plan keeps or loads a pack dated before today.

**What a visit leaves** (`visit.stet`, `van.stet`, `prep.stet`, `logbook.stet`)

- When a visit ends, even part way, its machine's last load is what the steps marked done have left, coil by coil. After a signed visit, that's in date order, has no gaps, and lasts until the return day that she signed for.
- The van then loses exactly the packs of each food and date in the load steps marked done, and has to be confirmed again. Which batch of a date loses them is only tested.
- Once the van has been confirmed or edited, only a visit's ending, her edits or a reset changes it. An edit takes back its confirmation and any plan that she hasn't begun.
- A record has the name that its machine had when the visit ended. It's dropped only when it's the oldest of 200 and another is added.

**The route** (`route.stet`, `prep.stet`, `logbook.stet`)

- The route has 1 to 20 machines, and one of them is chosen. The list has each once, in the order that the owner's rules give.
- A name is accepted only if it has 1 to 40 characters once trimmed and no other machine has it, whatever its capitals.
- A machine that isn't chosen keeps its load, counts, levels, due day, wait and check, and a return day that's still to come, unless she removes it or moves its due day.
- Choosing another machine keeps all those for the one that she leaves, and leaves no plan and nothing confirmed.
- Only a visit's ending changes the wait and check that a machine owes. Only that or *Move* changes its due day.
- *Move* accepts a day if and only if the machine has a due day, no visit is under way, and the new day isn't before today. To put a visit off, the packs that were found in the machine must also last until the new day. Finding them from her counts is only tested. They're checked just when she saves the day, so it isn't proved that a machine's food always lasts until it's due.
- When *Move* names a last day, that isn't before today, and the packs that were found last until it. It says that food has expired only if one of them has.
- A machine is marked if and only if it has a due day, and a pack that was found in it is dated before that day or before today. The mark has the earliest date.
- *Move* changes that one due day and nothing else, and a refused day changes nothing.

**The limits** (`logbook.stet`)

- Only saving the limits changes them, and a visit runs by the ones last saved.
- A logbook that replaces a lost one has no visit until its limits are saved.

**The proofs stop** at the logbook, and say nothing of code that crashes or hangs. They believe the days, times, presses and entries that it's given. The screens and `store.stet`, which read those, pass them on and show the answers, aren't proved. Time that the clock has gone back counts as none.

These are **only tested**:

- That doing what the steps' words say gives the planned spiral. A model driver reads them and obeys. She also works three model machines and a van through sales, moved due days, spent allowances and several visits that end at any step, and their packs and due days are compared with the logbook's. (`instructions.tests`, `rounds.tests`)
- That a machine's counts start at its whole load when a visit ends. *Move* and the marks go by those until she counts again. (`move.tests`)
- That the page tells the logbook the right time, and notices a clock that's set back, whether it's open, suspended, closed or in two tabs. (`store.tests`)
- That the page notices a save that it can't read, whenever the damage is done, and warns until the limits are saved. (`lost_limits.tests`)
- That a logbook saved by an earlier release opens as Sample machine, with its visit, records, due day and check, and that a record already signed on an old reading stands. (`one_machine_saves.tests`, `logbook.tests`, `sign_off_screen.tests`)
- That a route saved before there was *Move* opens as it was, and that a moved day shows after a reload and in other tabs, but not on a record. (`move.tests`)
- That a press in a tab that's behind doesn't land on another machine or step, put loaded packs back in the van, or move a due day that has since been locked or lost. (`two_tabs.tests`)
- That the first listed machine follows a removed one, the narrowing of Records, and the *Short* figure.
- That an unreadable van entry stops her, and that a step slides its shelf out just when it's in. (`van_screen.tests`, `step_screen.tests`)
- That no date field saves a day that she didn't finish typing, in Chromium, and that the van is confirmed only as it's shown. (`date_fields.tests`)
- That she's asked about a step just when she owes an answer, up to the return day. (`late_step.tests`)
- That a step's words show on a small screen, in Chromium. (`small_screens.tests`)
- A record's door log, and its counts of packs pulled and loaded.
- That a double tap does what one tap does, in Chromium with the processor slowed or stalled. No real phone was tried. (`test/slow_phone.mjs`, `test/double_taps.mjs`, `parts.tests`)
- All that the page draws and its buttons do, including reloads, two tabs at once, bad entries and what a printout holds.

A saved logbook is **checked as it's read** against the claims on its types, such as a plan's order and a signature's reading. That doesn't check again that its plan is the one for its counts and van stock, that its visit has the saved limits, or that its names keep the rules. One that can't be read gives way to the sample machine and limits, with a warning. Its route, van and records are lost, and with them any wait or check that was due. A lost save forces no check.

A visit that an earlier release planned after an unsigned one gets the wait and the check, unless she had already begun it. A door that such a release had shut leaves no answer owing. Limits that such a release replaced and then saved over count as saved. A van that such a release put back to the sample opens as the sample. No earlier release can read a save that has a route, and one may save over it, so don't roll back, and close any tab that still runs one.

No test listens to the beeps. Past its return day, a visit has no beeps or switch. The page has no sensors, so it believes what it's told about the door, the labels and the temperature. If the clock is set back while the page is closed or the device is asleep, the timer goes on from what it showed when the page was left, and may miss the time in between. So may a reading's age. If it's set back after an unsigned visit, a plan that's confirmed later may get up to the whole wait again.

## Where the brief was silent

- Food may be sold on its use-by day, so a pack dated the day of the return stays. The return has to be after today.
- A reading exactly at the limit passes. There's no lower limit, but one outside -10 to 50 °C is refused as a slip.
- The timer runs until you say that the door is shut, even with the page closed. Shutting it early holds the timer, but earns no new allowance.
- While she's on a step with the door open, a small screen has the machine's name, *Route* and the stages below the step.
- A visit that can't be finished can be ended with a reason. It's recorded as *not* signed off, and only the steps marked done count toward the machine's load.
- Such a visit can leave gaps in a spiral. They're recorded coil by coil, and come forward as packs are sold. A count can't show a turn that sold nothing, so you're asked to check that spiral's coils, and *Edit dates* can correct them.
- After midnight, a plan that wasn't begun keeps its entries, but has to be confirmed again. Only a sample delivery that she hasn't touched gets new dates.
- A visit that's still under way on its return day shows a warning. After that day, it can only be ended as not signed off.
- A name's characters are counted as she sees them, so an accented letter or an emoji is one. Names are ordered by Unicode's numbers, so *École* comes after *Zoo*.
- Adding a machine doesn't choose it. Staying at the chosen one, or changing the rest of the route, keeps her plan.
- How far a visit can be put off goes by her counts at its machine, confirmed or not, so packs that she has counted as sold don't hold it back, and those that a plan has yet to pull do. Food never stops her bringing a visit forward. A later count, correction or reset doesn't move the day back, but may get the machine marked.
- A machine that's added under a removed one's name is a new machine. A removed machine's records are only under *All machines*.
- A batch has expired from the day after its use-by date. One that she entered with 0 packs stays until she removes it. One that's added at the depot starts with today's date.
- A reset makes the van a sample again, and leaves the machine's due day and check.
- If another tab has chosen a different machine, done the step that she's on, or changed the batches that she's editing or confirming, before this tab has shown that, her press does nothing but bring the tab up to date.
- A use-by date that's entered for over three weeks away is questioned, but allowed. An entry in the van that can't be read isn't saved. If she leaves the screen, the earlier one comes back, and has to be confirmed again. For a date, that's the one from when she last left the field or pressed Enter in it.
- A date that's whole but for a part at 0 is emptied as she leaves that part, where the browser would make it a 1. In *Edit dates*, it then has to be entered again, or deleted with Backspace if the coil is empty. An unreadable *Next visit date* leaves her with no return day.

## The code

In site/src, the rules have no vars or views: `refill`, `steps`, `instructions`, `door`, `visit`, `van`, `prep`, `route`, `slips` and `logbook`. `store` saves the logbook and tells it the time, which it gets from the port in `device_clock`. `double_tap` says which presses to drop, and `date_fields` which dates. Each screen has a file of its own.

It uses Stet's look, icons, dialogs, tabs and data table. It leaves out extra/sortable, since the order of packs is never the driver's choice, and extra/zoomable, since each drawing fits a phone. The route is a list and not a data table, since its order is fixed and each row is mostly buttons. Records is narrowed by a plain select and not a combobox or a menu, since 20 names suit a phone's own picker. It has no toasts, because a warning has to stay until it's dealt with, and no tooltips or shortcuts, because it's worked with one thumb.
