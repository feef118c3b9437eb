# Coldstep

A timed, step-by-step guide to refilling a chilled vending machine in date order. It does the thinking before the door opens. It's a web page with no server, written in Stet, whose pages are experimental.

    stet run --watch    # serves it, and needs Node 22.15 or later
    stet prove          # proves its claims
    stet test           # runs its tests, some of which need Chromium
    stet release        # writes the site to site/dist

## Using it

1. **Count** what's left in each spiral, through the glass. *Edit dates* corrects one that doesn't match its record.
2. **Next visit:** pick the day, having seen how much food each choice would cost.
3. **Van stock:** correct the sample delivery to match your labels.
4. **Lay out** a tray for each shelf, as drawn.
5. **Load.** Read ahead if you like, open the door, and follow the numbered steps. When the allowance is spent, the guide has you shut the door, wait and check the temperature.
6. **Sign off** after the closing temperature. The record can be printed, and the next visit starts from this load.

*Limits* has the allowance, the wait and the warmest reading allowed. They start as samples, and aren't food safety advice. To see a wait quickly, set both times to 10 seconds. *Records* has the last 50 visits, and resets the sample machine. Everything is kept in this browser only.

## The rules that it keeps

These are **proved**, for every input:

- No planned spiral has a later date ahead of an earlier one, a pack dated before the return day, or more than six packs. It keeps as many old packs as will last, and has an empty coil only if the stock that it's given has nothing more that will last. (`refill.stet`)
- Nothing done during a visit winds the door timer back. Going back a step also leaves it running, and gives back no allowance. Once a visit has begun, replanning, changing the limits and resetting the sample do nothing. (`visit.stet`, `logbook.stet`)
- A step can be marked done only with the door open and some allowance left. A door that's shut with its allowance spent can't be opened until a whole wait has passed and a reading is within the limit. A warm reading starts another wait. (`visit.stet`, `door.stet`)
- A signed visit has every step done, its door shut, and a latest reading that's within the limit and was taken since the door was last open. (`visit.stet`, `door.stet`)

These are **only tested**:

- That the counts and the van's batches reach the planner rightly, that it takes the earliest stock that lasts, and that each old pack is pulled or kept just once.
- That doing what the steps say gives the planned spiral. A model driver reads their words and obeys them, on generated spirals.
- That a visit which meets the rules can be signed off, and becomes the next one's last load.
- That the page notices a clock that's set back, with one tab or two, and open, suspended or closed.
- All that the page draws and its buttons do, including reloads, two tabs at once, double taps and bad entries.

No test listens to the beeps or looks at a printout. The page has no sensors, so it believes what it's told about the door, the labels and the temperature, and it believes the device's clock.

## Where the brief was silent

- Food may be sold on its use-by day, so a pack dated the day of the return stays. The return has to be after today.
- A reading exactly at the limit passes. There's no lower limit, but one outside -10 to 50 °C is refused as a slip.
- The timer runs until you say that the door is shut, even with the page closed. Shutting it early holds the timer, but earns no new allowance.
- A visit that can't be finished can be ended with a reason. It's recorded as *not* signed off, and only the steps marked done count toward the machine's load.
- Such a visit can leave gaps in a spiral. They're recorded coil by coil, and come forward as packs are sold. A count can't show a turn that sold nothing, so you're asked to check that spiral's coils, and *Edit dates* can correct them.
- After midnight, a plan that wasn't begun keeps its entries, but has to be confirmed again. A visit that's still under way on its return day shows a warning.

## The code

In site/src, the rules have no vars or views: `refill`, `steps`, `instructions`, `door`, `visit`, `prep` and `logbook`. `store` saves the logbook and tells it the time, and each screen has a file of its own.

It uses Stet's look, icons, dialogs, tabs and data table. It leaves out extra/sortable, since the order of packs is never the driver's choice, and extra/zoomable, since each drawing fits a phone. It has no toasts, because a warning has to stay until it's dealt with, and no tooltips or shortcuts, because it's worked with one thumb.
