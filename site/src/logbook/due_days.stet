// Moving a machine's due day, and finding the food that won't last until then.
part of logbook

// The machine holds no pack that's dated before that day.
spec fn lasts_until(book: Logbook, id: MachineId, day: Day) -> Bool {
  entries = entries_of(book, id) else return false
  every use_by: Day { use_by >= day or not entries.holds(use_by) }
}

fn Logbook.earliest_use_by(self, id: MachineId) -> Day? {
  entries = if id == @route.chosen { @prep.entries() } else { @route.set_aside[id] }
  entries.earliest_use_by()
}

// The earliest use-by date in a machine that has a due day, if that's before the day or has passed.
pub fn Logbook.expiring_food(self, id: MachineId, today: Day) -> Day? {
  // However its counts, dates or due day came about, a machine is left unmarked just when its food
  // lasts.
  claim if @route.machines.get(id)?.standing is some(:due(due)) {
    (result is none) == (lasts_until(self, id, due) and lasts_until(self, id, today))
  } else {
    result is none
  }

  claim if result is some(use_by) {
    entries_of(self, id) is some(kept) and kept.holds(use_by) and lasts_until(self, id, use_by)
  }

  due = try @route.due_day(id)
  use_by = try @earliest_use_by(id)
  if lasts(use_by, max(due, today)) { none } else { use_by }
}

pub type DueDayRefusal =
  | visit_under_way
  | no_due_day
  | past_day
  | food_expires(use_by: Day)
  | food_expired

pub fn Logbook.move_due_day(edit self, id: MachineId, day: Day, today: Day) -> DueDayRefusal? {
  spec is_allowed = (old @route).machines.get(id)?.standing is some(:due(due))
    and not old @is_under_way()
    and day >= today
    and (day <= due or lasts_until(old self, id, day))
  claim (result is none) == is_allowed
  claim if result is none {
    @route.machines.get(id)?.standing == :due(day)
  } else {
    identical(self, old self)
  }

  // A last day that she's given is one that she can pick. Otherwise she's told that food has
  // expired.
  claim if result is some(:food_expires(last_day)) {
    last_day >= today and lasts_until(old self, id, last_day)
  }

  claim if result == :food_expired { not lasts_until(old self, id, today) }

  // It changes no record, pack, entry, confirmation or plan, and no other machine.
  claim identical(self, Logbook { ..old self, route: @route })
  claim identical(@route.set_aside, old @route.set_aside)
  claim every other, was in (old @route).machines {
    @route.machines.get(other) is some(machine)
      and machine.name == was.name
      and (other == id or machine.standing == was.standing)
  }

  // No pack that would have lasted until she was due is left to expire before she's back.
  claim if entries_of(self, id) is some(kept)
      and (old @route).due_day(id) is some(before)
      and @route.due_day(id) is some(after) {
    every use_by: Day { not (kept.holds(use_by) and before <= use_by < after) }
  }

  if @is_under_way() { return :visit_under_way }
  due = @route.due_day(id) else return :no_due_day
  if day < today { return :past_day }

  // Moving the day pulls nothing, so she can put it off only for as long as the food lasts.
  if day > due and @earliest_use_by(id) is some(use_by) and not lasts(use_by, day) {
    return if lasts(use_by, today) { :food_expires(use_by) } else { :food_expired }
  }

  @route.set_due_day(id, day)
  none
}
