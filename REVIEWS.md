# Reviews

The ticket *Five faults from the reviews* has since dealt with the three bugs below, the first review's questions 1 and 2, and the second's 1 and 3. The owner is leaving the other questions as they are.

## 8 January 2027, at eef075b (after *Move*)

I read the rules and the screens, and drove the built site in Chromium with touches and keys, at five sizes from 360 to 1280 px wide. I tried whole visits at two machines, moves at their edges, double taps on Route and in the dialogs, odd temperatures, dates and names, two tabs, a new day, other time zones, a clock set back, a save cut short, full storage, and 200 records on a slowed processor. I found one bug. Every case below starts on Monday 1 March 2027.

### Bug: on a slow phone, a double tap on *Done* also marks the next step done

- **Input.** A logbook with 200 records (I repeated one real record), at 390 × 844, with Chromium's CPU throttling at 10×. Prepare the sample for a return on 4 March and open the door. At step 1, "Pull 2 from A1, and move 2", tap *Done* twice, 150 ms apart. Send the taps by the clock, without waiting for the page to handle the first.
- **Right answer.** Step 2, "Load 4 into A1". A double tap is to do what one tap does, as it does at full speed. README.md lists double taps as tested, and says that no pack is lost.
- **What it did.** It went to step 3, in 4 tries of 4, with no warning. *Back* shows step 2 as "Already done", which can't be undone. The visit was then signed off. Its record says that 4 packs went into A1, and the van has 2 of its 6 left, though she was never given time to read that step. A step that pulls expired food has the same button.
- **How often.** In the release build, with taps 150 or 250 ms apart and throttling at 6×, it happened in 3 of 16 double taps with 200 records, and in 1 of 16 with none. It never did at 4× or at full speed, in 64. I had no real phone to try.

### For the owner to decide

README.md names the first five, or the rule behind them. Each could still hurt someone.

1. **An overdue machine with expired food can't be moved to any day.** On Friday 5 March, Sample machine (due 4 March) refuses today, since it "can't be put off beyond" 4 March, and refuses 4 March, since that "has passed". This is part of README.md's open question.
2. **A count that's put right leaves a visit due after its food expires.** In the ticket's setting, count Town hall's A1 down to 0, move it to 6 March, and count A1 back up to 2. Route shows "Due Sat 6 Mar" with no warning, though A1's packs are dated 5 March.
3. **A clock that's set back while the page is closed hides the time away.** I left the page, let 30 minutes pass and set the clock back an hour, and it still offered to sign for the old closing reading. Done the same way, 3 minutes with the door open added nothing to the timer.
4. **A lost save lifts a check.** End a visit unsigned and cut the save short. Once the limits are saved again, the door opens with no wait or reading. The warning mentions the limits and records, but not the check, the route or the van.
5. **A visit that has begun can go on days later, on its old counts.** Open the door and shut it on Monday, with a return on Saturday. On Wednesday the steps go on with no warning that packs may have been sold, and the signed record says only "Visited Mon 1 Mar 2027".
6. **Dates are shown without their year, so a mistyped one is hard to see.** An empty machine that's moved to 4 March 2028 shows "Due Sat 4 Mar". A van date typed as 03/05/27 is saved as the year 27, and shows "Expired on Fri 5 Mar" four days before that.
7. **A Limits form that was left open undoes another tab's change.** Open it in two tabs. Save a limit of 3 °C in one, and then change only the wait in the other. The limit is back to the 5.0 °C that this form still showed.

## 8 January 2027, at f5cd14a (the same code, where the first review didn't look)

I drove the release build in Chromium. I tried dates typed a key at a time, Escape in the depot, short and sideways phones, double taps with a visit under way, six browser languages, printing in dark mode, the beeps, a browser killed with the door open, a frozen tab, blocked storage and no signal. I also ran about 18,000 random presses and entries, from a fresh page and from the six saves in site/src/golden, with clock jumps and reloads. Those ended about 200 visits, with no crash and no lost save. I had no real phone, and didn't try a rollback to an earlier release.

I found two small bugs. Both need a date to be typed on a keyboard. The first review's bug and questions still stand. Every case starts from a fresh page on Monday 1 March 2027, with a return on 4 March and dates typed month first.

### Bug: the van is confirmed with a half-typed date, as a day that she never saw

- **Input.** At *Van stock*, go to A1's use-by date, 03/05/2027, and type `0` `4` `0`, as if the last digit of 04/05 had been missed. The field shows 04/00/2027 and is marked as unreadable. Press *The van matches*.
- **Right answer.** She stays there and is shown the field, as she is after Backspace. The owner's rule is that the van can't be confirmed while a date is empty or can't be read.
- **What it did.** That one press saved the date as 1 April, confirmed the van and went on to *Lay out*, so she never saw the date in its field, or the question about a long life. The tray says "4 dated Thu 1 Apr", and the visit was signed with those loaded.
- **Likewise.** Typing `0` `3` `0` saves 1 March. A1 then has "Nothing to load", and was signed off 4 short with 6 good packs in the van. A lone `0` as the month saves January, and as the year saves the year 1. At the depot, *Back to the route* lets it through too.

### Bug: an unreadable van date loses the earlier one

- **Input.** In the same field, type `0` `4` `3` `1`, a day that doesn't exist. Press *Back*, and then *Check the van*.
- **Right answer.** 5 March. README.md says that an entry that can't be read isn't saved, and that if she leaves the screen, the earlier one comes back.
- **What it did.** The batch is dated 3 April, and 5 March is gone. With `0` `2` `2` `9`, it's dated 2 February. She does have to confirm the van again, and both of those dates carry a warning.

### For the owner to decide

1. **A step that she finishes as the allowance runs out can't be recorded, if the machine then won't cool.** README.md gives the rules behind this. Let the allowance run out on "Load 4 into A1", just before she presses *Done*. Shut the door, read 8 °C and end the visit. The logbook has those 4 packs in the van and none of them in A1, and nothing asks whether she had loaded them.
2. **Escape throws away a count typed at the depot.** In *Edit the van*, change A1's 6 to 2 and press Escape. It's 6 again, with no warning, though pressing outside the dialog keeps a typed count.
3. **On a short screen, *Done* shows but the step's words don't.** At 390 × 664, step 1's "Move 2…" line is behind the buttons until she scrolls. At 375 × 553 all of its lines are, and at 844 × 340 so is the whole step.
4. **On a very small screen, a late *Done* stops the door timer.** At 320 × 500, *The door is shut* appears where *Done* was when the allowance runs out. A press there was logged as the door being shut. That didn't happen at 360 px wide.
5. **With no signal, a reload takes the guide away.** An open page goes on working, but reloading it with the door open gave the browser's "no internet" page. The brief doesn't ask for it to work offline.
