// A press in a tab that's behind mustn't land on a machine or a batch that she isn't looking at.
import test_tabs { css, open_tab, wait }
import ./driver {
  add_machine, at_door, at_van, chosen, end_unsigned, go_to_depot, go_to_new_machine, heading,
  lay_out, load_and_sign, prepare, press, record, run_out_and_shut, step_number, van,
  van_after_sample,
}
import ./saves { fall_behind, save_of, tab_beside }

with test_tabs

test "a frozen tab's press for one machine does nothing to the one that's chosen now" {
  set_time_limit(120s)
  button = each("Fill to in A1", "Shelf A is right", "Open the door", "Replan")
  has_plan = button is "Open the door" | "Replan"
  frozen = if has_plan { at_door() } else { open_tab("/") }
  other = tab_beside(frozen)
  go_to_new_machine(other, "Library")
  if has_plan { prepare(other) }
  fall_behind(frozen, other)
  if button == "Fill to in A1" { frozen.type(button, "0") } else { press(frozen, button) }
  expect save_of(frozen) == save_of(other) and chosen(frozen) == "Library"
}

test "a dialog that she opened for one machine does nothing to the one that another tab chooses" {
  (correcting, resetting, other) = (open_tab("/"), open_tab("/"), open_tab("/"))
  correcting.click("Edit dates in A1")
  for button in ["Records", "Reset the sample"] { resetting.click(button) }
  go_to_new_machine(other, "Library")
  press(resetting, "Reset")
  wait(1s)
  expect correcting.count(css("dialog")) == 0
  expect other.name_of(css(".machine")) == "The machine holds 0 packs, and its door is shut"
}

test "a frozen tab can't change the route or the van once a visit has begun, and says why" {
  set_time_limit(120s)
  button = each("Choose Library", "Remove it", "Remove A1 batch 1")
  frozen = at_door()
  press(frozen, "Route")
  add_machine(frozen, "Library")
  if button == "Remove it" { press(frozen, "Remove Sample machine") }
  if button == "Remove A1 batch 1" { press(frozen, "Edit the van") }
  other = tab_beside(frozen)
  for next in ["Open the door", "Shut it early"] { press(other, next) }
  fall_behind(frozen, other)
  press(frozen, button)
  expect save_of(frozen) == save_of(other) and frozen.has_text(css(".locked"), "under way")
}

test "a frozen tab's edit of a date doesn't put loaded packs back in the van" {
  set_time_limit(120s)
  frozen = at_van()
  other = tab_beside(frozen)
  lay_out(other)
  load_and_sign(other)
  fall_behind(frozen, other)
  frozen.press_in("Use-by date of A1 batch 1", each("4", "0"))
  go_to_depot(frozen)
  expect van(frozen) == van_after_sample
}

test "a frozen tab's move is judged by what has happened since, and it says why it's refused" {
  set_time_limit(120s)
  frozen = at_door()
  load_and_sign(frozen)
  for button in ["Start the next visit", "Route", "Move Sample machine"] { press(frozen, button) }
  other = tab_beside(frozen)
  prepare(other, return_day: "2027-03-05")
  for button in ["Open the door", "Shut it early"] { press(other, button) }
  has_ended = each(false, true)
  if has_ended { end_unsigned(other) }
  fall_behind(frozen, other)
  frozen.type("New due day", "2027-03-02")
  press(frozen, "Save")
  reason = if has_ended { "no longer has a due day" } else { "A visit is under way." }
  expect save_of(frozen) == save_of(other) and frozen.has_text(css(".refusal"), reason)
}

test "a frozen tab's Done or yes doesn't mark a later step than the one that it shows" {
  set_time_limit(120s)
  (frozen, button) = (at_door(), each("Done", "Yes, I finished it"))
  press(frozen, "Open the door")
  if button != "Done" { run_out_and_shut(frozen) }
  other = tab_beside(frozen)
  press(other, button)
  if button != "Done" and each(false, true) {
    wait(60s)
    record(other, "4")
    press(other, "Open the door")
    run_out_and_shut(other)
  }

  fall_behind(frozen, other)
  press(frozen, button)
  expect step_number(frozen) == "2 of 19"
}

test "a tab that's behind can't confirm a van date that it hasn't shown her" {
  set_time_limit(120s)
  frozen = at_van()
  other = tab_beside(frozen)
  other.type("Use-by date of A1 batch 1", "2027-03-09")
  other.press("enter")
  fall_behind(frozen, other)
  press(frozen, "The van matches")
  expect heading(frozen) == "Check the van against its labels"
  expect frozen.value("Use-by date of A1 batch 1") == "2027-03-09"
}
