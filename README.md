# Coldstep

Coldstep guides a route driver through refilling chilled vending machines from one van. It works out what to pull and what to load while the door is still shut, and then times the door as she follows numbered steps on her phone. Her operator sets the limits on door time and temperature. It's a web page with no server, and SPEC.md has the owner's brief.

## Start it, and do one visit

You need Stet, and Node 22.15 or later. Run this, and open the address that it prints.

    stet run --watch

The sample machine's dates are counted from today, so this visit goes the same way on any day. If you've used the page before, open it in a private window.

1. **Count.** A driver would count each spiral through the glass. Keep the sample's counts, and press *Shelf A is right*. Do the same for B, C and D.
2. **Next visit.** Pick the day that says *in 3 days*. The plan pulls 10 packs, keeps 29 and loads 41. Press *Check the van*.
3. **Van stock.** The van holds a sample delivery, so press *The van matches*.
4. **Lay out.** Each shelf has a tray, which is drawn. Press *Tray A is laid out*, and do the same for B, C and D.
5. **Load.** There are 19 steps, and the first is "Pull 2 from A1, and move 2". Press *Open the door*, then *Done* for each step, about a second apart, and then *The door is shut*. If you take a minute and a half, the guide stops you for a wait and a temperature check.
6. **Sign off.** Enter a temperature of 4 and press *Record it*. Enter your name and press *Sign the record*. The record, which you can print, shows 10 pulled and 41 loaded.

While you count, *Edit dates* corrects a spiral that doesn't match its record, and *Fill to* sets its level. *Route* lets you choose, add, rename or remove a machine, *Move* its due day, and edit the van at the depot. If there are several machines, *Start the next visit* leads there. *Records* has the past visits, and resets the sample. *Limits* has the door's allowance, the wait and the warmest reading allowed. To see a wait quickly, set both times to 10 seconds.

## The rules

The *logbook* is all that the page saves. A rule that's *proved* holds of the logbook for every input. A visit is *under way* from when its door is first opened or a reading is taken, until it ends.

### Rules that must always hold

The first three are the brief's. All are proved, apart from the parts that are said to be only tested.

- **No planned spiral puts a later date ahead of an earlier one, or keeps food that expires before her return.** Food may be sold on its use-by day. That the steps' words lead to the planned spiral is only tested, by a model driver who obeys them.
- **Going back a step never resets the door timer.** Nor does anything else while the visit is under way.
- **A visit can be signed off only after a closing temperature within the operator's limit.** A reading exactly at the limit passes.
- **No pack is loaded twice or lost.** Once the van has been confirmed or edited, it changes only by her edits, by a reset, or when a visit ends, signed or not. It then loses exactly the packs of each food and date in the load steps marked done, and pulled packs never go in. That they come from the first such batch, and that a batch which this empties disappears, is only tested.
- **Nothing done at one machine changes another's** load, counts, fill levels, due day, wait or check, or a return day that's still to come.
- **Every rule about dates, the door and signing holds at every machine.** The proofs hold whichever one is chosen.
- **Moving a due day changes nothing else.** It changes no record, pack, entry, confirmation or plan, and no other machine's due day.
- **Moving a due day never lifts a wait or a check.**

### Planning

These are proved.

- The old packs are taken to be the back of the last load, as many as she counted. Each is kept just once if it will last, whatever the fill level, and pulled just once if it won't.
- A spiral holds six packs at most. New packs bring it up to its fill level, from 0 to 6, and no further. A plan takes the van's earliest packs that last, and leaves a spiral short only when those have run out.
- A spiral gets one step to pull or move old packs, if it needs that, and then one to load new packs, if it has any.
- The return day has to be after today.
- A visit starts if and only if its counts, return day, van and trays are all confirmed, and the limits aren't lost. Its plan is for those entries.
- Changing an entry takes back the confirmations that depended on it, so a new fill level takes back that shelf's tray. Editing the van, even at the depot, also drops a plan that she hasn't begun.

These are only tested.

- After midnight, a plan that she hasn't begun has to be confirmed again. That she keeps her counts and levels is proved. A sample delivery that she has neither confirmed nor edited gets new dates.
- *Short* is the number of packs missing from the fill levels.
- A batch is marked as expired from the day after its use-by date. An expired batch, or one that she entered with 0 packs, stays until she removes it. A new batch is empty, and is dated her return day, or today if she adds it at the depot.
- The count screen and the wait screen tell her that nothing may be sold between the count and the end of the visit.

### The door and the steps

These are proved.

- The timer gains exactly the time for which the door stands open, and all of that comes off the allowance. Shutting the door early holds the timer, but earns no new allowance.
- A door that's shut with its allowance spent stays shut until a whole wait has passed and a reading is within the limit. A warm reading starts another wait.
- A step is marked done only by *Done*, with the door open and some allowance left, or by a yes to the question below. Either marks just the next step.
- When she shuts the door with the allowance spent and a step to do, she owes one answer to whether she finished that step. She owes none at any other time. Saying no, or reopening the door, leaves it to do. Her answer never changes the timer, a wait, a check or a reading. Up to the return day, the visit can't end while she owes one.
- After the return day, no step can be marked done, and an answer does nothing. So she never does a step of a plan whose food has expired, or signs for one.
- While a visit is under way, nothing drops it or changes its plan, its limits, the route, a due day, the chosen machine, the van or the fill levels.

These are only tested.

- The question shows just when she owes an answer, up to the return day. After a yes to the last step, a good reading after the wait serves as the closing one.
- The timer runs until she says that the door is shut, even with the page closed, and goes on if the clock is set back. The door bar changes color for the last sixth of the allowance.
- A step begins by sliding its shelf out just when that's in, as it is whenever she reopens the door.
- With the door open, a step's words come before *Done*. At 390 × 664 and 375 × 553, each of the sample's steps shows its title, its lines, the timer and *Done* without scrolling, and at 390 × 664 its drawing too. To make room, a small screen has the machine's name, *Route* and the stages below the step.
- The beeps' switch shows with the door open or shut, up to the return day. It's off after a reload.

### Ending a visit

These are proved.

- She can sign if and only if the return day hasn't passed, every step is done, the door is shut, and the latest reading is good and was taken since the door was last open. A reading is good for ten minutes, and exactly ten passes.
- A visit can't end with the door open.
- However a visit ends, its machine's last load is what the steps marked done have left, coil by coil. The next visit has to count it, and confirm the van again. After a signed visit, that load is in date order, has no gaps, and lasts until the return day.
- After an unsigned visit, that machine's door stays shut until a whole wait has passed and a reading is within the new visit's limit. The wait is as long as the ended visit's, and runs from its ending. Nothing else lifts the check, however often she replans. After a signed visit, there's no wait or check.
- A record has the name that its machine had then. It's dropped only when it's the oldest of the route's 200, and a machine's load, due day and check outlive it.

These are only tested.

- A visit that she can't finish can be ended with a reason, and is recorded as not signed off. One that's still under way on its return day shows a warning, and after that day it can only be ended so.
- The wait after an unsigned visit runs while she prepares or the page is closed. She can replan until she takes its reading, which goes on the new visit's record.
- Once a closing reading is too old, she's told why and asked for another, with no wait first. There's no lower limit, but a reading outside -10 to 50 °C is refused as a slip.
- A machine's counts start at its whole load when a visit ends. Any gaps come forward as packs are sold. A count can't show a turn that sold nothing, so she's asked to check such a spiral's coils.
- A record shows and prints its door log, the packs pulled and loaded, the limits that it ran by, and the return day that she signed for. *Records* can be narrowed to one machine, and a removed machine's are only under *All machines*.

### The route

These are proved.

- The route has 1 to 20 machines, and one is chosen. A name has 1 to 40 characters once trimmed, and is unique whatever its capitals.
- Choosing another machine leaves no plan and nothing confirmed, and the one that she leaves keeps her entries. Staying at the chosen one keeps her plan.
- A machine is due on its last visit's return day, if that visit was signed. Only *Move* or its next visit changes that.
- The list has the machines that weren't signed off, then those never visited, then the rest by due day. Ties go by name, ignoring capitals.
- *Move* accepts a day if and only if the machine has a due day, no visit is under way, the day isn't before today, and it doesn't put the visit off beyond the machine's earliest use-by date. A refused day changes nothing. If the refusal names a last day, that's one that she can pick, and it says that food has expired only if some has.
- A machine is marked if and only if it has a due day, and holds a pack dated before that day or before today. The mark gives the earliest date.

These are only tested.

- The packs that *Move* and the marks go by are found from her counts, confirmed or not. So packs that she has counted as sold don't hold a visit back, and those that a plan has yet to pull do.
- Each machine that has a due day has *Move*, whether or not it's chosen. She's told why a day is refused, and if its food has expired, that the machine needs a visit. A mark says whether its date has passed.
- An added machine is new and empty, even under a removed one's name. Adding it doesn't choose it.
- Removing a machine asks first, and warns that any check it owes is forgotten. If it was the chosen one, the first listed is chosen. Changing the rest of the route keeps her plan.
- An accented letter or an emoji counts as one character. Names are ordered by Unicode's numbers, so *Machine 10* comes before *Machine 2*, and *École* after *Zoo*.
- *Reset the sample* replaces only the van, which is then a sample again, and the chosen machine's load, counts and return day.

### The operator's limits, and saves

These are proved.

- Only saving the limits changes them, and a visit runs by the ones last saved. Each time is from 10 to 1800 seconds.
- A logbook that replaces a lost one has no visit until its limits are saved, even unchanged.

These are only tested.

- What she has saved shows after a reload, and in her other tabs.
- A save that can't be read gives way to the sample machine and limits. The warning about that stays until the limits are saved.
- A save from before there was a route opens as Sample machine, with its visit, records, due day and check. A record that was signed on an old reading stands. If such a release planned a visit after an unsigned one, and she hasn't begun it, it gets the wait and the check.

### Entries and presses

These are only tested.

- No date field keeps a day that it only passed through on the way to an unreadable one. A date with a part left at 0 is emptied, where the browser would make that part 1. In *Edit dates* she then enters it again, or presses Backspace if the coil is empty. An unreadable *Next visit date* leaves her with no return day, and *Move* refuses one.
- The van can't be confirmed while a count or a date is empty or unreadable, and she's shown that field. It's never confirmed with a date other than the one that its field showed. If she leaves the screen, the earlier entry comes back, to be confirmed again. For a date, that's the one from when she last left the field or pressed Enter in it.
- A use-by date that's over three weeks away is questioned, but allowed.
- A double tap does what one tap does, however slow the phone, on every button that confirms or removes something. A tap on a step that has shown for a second always counts.
- A press does nothing but bring its tab up to date if another tab has since chosen a different machine, done that step, or changed the batches that she's editing or confirming.

### Where the proofs stop

The proofs stop at the logbook, and say nothing of code that crashes or hangs. They believe the days, times, presses and entries that it's given, and count a clock that has gone back as no time. The screens, the clock and the store, which pass those on and show the answers, are only tested.

A machine's food is checked just when she moves its day, so it isn't proved to last until the machine is due. A later count, correction or reset doesn't move the day back, but may get the machine marked.

A saved logbook is checked as it's read against the claims on its types, such as a plan's order and a signature's reading. That doesn't check again that its plan is the one for its counts and van, that its visit has the saved limits, or that its names keep the rules.

## Its limits

- The page has no sensors, so it believes what it's told about the door, the labels and the temperature. If a pack is sold after the count, the steps are wrong.
- A visit that has begun can go on days later, on its old counts.
- Every machine has the same layout, and the route has one van and one set of limits. Anyone may change those between visits. They start as samples, and aren't food safety advice.
- Everything is kept in one browser. A lost save takes the route, the van and the records with it, and any wait or check that was due.
- A reload needs a signal.
- A clock that's set forward is believed. It ends a wait, though the temperature check is still due.
- If the clock is set back while the page is closed or the device is asleep, the timer and a reading's age may miss the time in between. If it's set back after an unsigned visit, the next may get up to the whole wait again.
- Of two open *Limits* forms, the last saved wins.
- Escape drops a count that's being typed at the depot.
- At 320 × 500, *The door is shut* appears where *Done* was.
- Most dates are shown without their year, so a mistyped year is hard to see.
- An earlier release's save lacks some facts. A door that it had shut leaves no answer owing, limits that it replaced and then saved over count as saved, and a van that it put back to the sample opens as the sample.
- A release from before there was a route can't read today's saves, and may save over them. So don't roll back to one, and close any tab that still runs one.
- It has been tried only in Chromium, and not on a real phone. No test listens to the beeps. Stet's pages are experimental.

## The code

    stet prove            # proves its claims
    stet test --scripts   # runs its tests, some of which need Chromium
    stet release          # writes the site to site/dist

The code is in site/src.

- **The rules** have no vars or views, and `brief` states the brief's three. `refill`, `steps` and `instructions` plan a visit. `entries`, `van` and `prep` hold what she settles first, and `door` and `visit` run it. `route` has the machines, and `shelves` their layout. `logbook` joins them all, and has its parts in logbook/.
- **The state** is in `store`, which saves the logbook, and `clock`, which reads the time. `seen` tells whether a press was meant for an older screen.
- **The screens** each have a file, and `app` is the page. Read `double_tap` before you add a button, and use `date_field` for any date.
- **The tests** are named for a module or a rule. They share helpers in `driver`, `saves` and `fixtures`. `rounds` has the model driver work three machines and a van, and the scripts in test/ tap the built site on a slowed phone.

The page uses Stet's look, icons, dialogs, tabs and data table. It leaves out extra/sortable, since the order of packs is never the driver's choice, and extra/zoomable, since each drawing fits a phone. The route isn't a data table, since its order is fixed and each row is mostly buttons. *Records* is narrowed by a plain select, since 20 names suit a phone's own picker better than a combobox or a menu. It has no toasts, because a warning has to stay until it's dealt with, and no tooltips or shortcuts, because it's worked with one thumb.
