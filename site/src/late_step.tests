// The step that she was on when the allowance ran out.
import test_tabs { BrowserTab, css, open_tab, wait }
import ./driver {
  at_door, days_later, do_steps, door_bar, end_for, end_unsigned, figures, go_to_depot, press,
  record, run_out_and_shut, sign, step_number, van, wait_left,
}

with test_tabs

const yes = "Yes, I finished it"
const no = "No, it's still to do"

fn shut_on_step(step: Int) -> BrowserTab {
  tab = at_door()
  press(tab, "Open the door")
  do_steps(tab, step - 1)
  run_out_and_shut(tab)
  tab
}

fn question(tab: BrowserTab) -> Text { tab.texts(css("main > .question h2")).join("") }

test "her answer decides whether step 2's packs are in the machine or in the van" {
  set_time_limit(120s)
  (tab, other, answer) = (shut_on_step(2), open_tab("/"), each(yes, no))
  expect question(tab) == "Did you finish step 2, “Load 4 into A1”?"
  press(tab, answer)
  expect door_bar(tab) == ["1:32", "Shut", "0:02 over"] and wait_left(tab) == "0:59"
  tab.reload()
  for each_tab in [tab, other] {
    expect question(each_tab) == ""
      and each_tab.texts(css(".step-title"))
        == [if answer == yes { "Move 2 in A2" } else { "Load 4 into A1" }]
  }

  wait(60s)
  record(tab, "8")
  expect question(tab) == ""
  end_unsigned(tab)
  (done, loaded, holds, left) = if answer == yes {
    (2, 4, "2 × 4 Mar, 4 × 5 Mar", 2)
  } else {
    (1, 0, "2 × 4 Mar", 6)
  }

  expect tab.is_visible("Ended after {done} of 19 steps: Too warm")
  expect figures(tab)[3..] == ["Pulled 2", "Loaded {loaded}"]
  expect tab.texts(css("tbody tr:first-child td")).last() == holds
  go_to_depot(tab)
  expect van(tab)[0] == "A1 {left} of 05"
}

test "if she hasn't answered, she's asked before the visit can end" {
  set_time_limit(120s)
  tab = shut_on_step(2)
  wait(61s)
  record(tab, "8")
  tab.reload()
  press(tab, "Can't finish this visit?")
  expect tab.has_text(css("dialog"), "Did you finish step 2")
    and not tab.is_visible("End the visit")
  press(tab, css("dialog button", text: yes))
  wait(1s)
  end_for(tab, "Too warm")
  expect tab.is_visible("Ended after 2 of 19 steps: Too warm")
}

test "after yes on the last step, a good reading is the closing one, and a warm one isn't" {
  set_time_limit(120s)
  tab = shut_on_step(19)
  answers_first = each(true, false)
  if answers_first { press(tab, yes) }
  wait(61s)
  if each(false, true) {
    record(tab, "8")
    expect wait_left(tab) == "1:00" and not tab.is_visible("Sign the record")
    wait(61s)
  }

  record(tab, "4.0")
  if not answers_first { press(tab, yes) }
  sign(tab)
  expect figures(tab)[1..] == ["Openings 1", "Closed at 4.0 °C", "Pulled 10", "Loaded 41"]
}

test "reopening the door leaves the step to do, and she's asked again at the next such shutting" {
  set_time_limit(120s)
  tab = shut_on_step(2)
  wait(61s)
  record(tab, "4")
  expect tab.is_visible(yes)
  press(tab, "Open the door")
  expect question(tab) == "" and step_number(tab) == "2 of 19"
  press(tab, "Shut it early")
  expect question(tab) == ""

  // She's asked about the step that was next, and not the one that she had gone back to.
  for button in ["Open the door", "Done", "Back"] { press(tab, button) }
  run_out_and_shut(tab)
  expect question(tab) == "Did you finish step 3, “Move 2 in A2”?"
  press(tab, yes)
  expect step_number(tab) == "4 of 19"
}

test "on the return day she's still asked, and her yes counts" {
  set_time_limit(120s)
  tab = days_later(shut_on_step(2), 3)
  expect tab.has_text(css(".stale"), "made for a return on Thu 4 Mar, so it's out of date")
  expect question(tab) == "Did you finish step 2, “Load 4 into A1”?"
  press(tab, yes)
  wait(1s)
  end_unsigned(tab)
  expect tab.is_visible("Ended after 2 of 19 steps: Too warm")
  expect figures(tab)[3..] == ["Pulled 2", "Loaded 4"]
  go_to_depot(tab)
  expect van(tab).filter(batch => batch.starts_with("A1")) == ["A1 2 of 05"]
}

test "she isn't asked when every step is done, or past the return day" {
  set_time_limit(120s)
  var tab = shut_on_step(each(2, 20))
  if tab.is_visible(yes) { tab = days_later(tab, 4) }
  expect question(tab) == ""
  end_unsigned(tab)
  expect tab.is_visible("Not signed off")
}
