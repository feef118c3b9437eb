// What a driver does and sees, for the page tests. Their clock starts on Monday 1 March 2027.
import test_tabs { BrowserTab, css, open_tab, wait }
import ./shelves { Spiral }

pub fn heading(tab: BrowserTab) -> Text { tab.texts(css("#heading")).join("") }

pub fn dates_in(tab: BrowserTab, selector: Str) -> List<Text> { tab.texts(css("{selector} .date")) }

pub fn figures(tab: BrowserTab) -> List<Text> {
  (names, values) = (tab.texts(css(".figures dt")), tab.texts(css(".figures dd")))
  List.filled_by(names.size, i => "{names[i]} {values[i]}")
}

// Each press takes her a second, so none is taken for a double tap.
pub fn press(tab: BrowserTab, button: Str) {
  wait(1s)
  tab.click(button)
}

pub fn confirm_counts(tab: BrowserTab) {
  for shelf in ["A", "B", "C", "D"] { press(tab, "Shelf {shelf} is right") }
}

const thursday = "2027-03-04"

pub fn go_to_van(tab: BrowserTab, return_day: Str = thursday) {
  confirm_counts(tab)
  tab.type("Next visit date", return_day)
  press(tab, "Check the van")
}

pub fn lay_out(tab: BrowserTab) {
  press(tab, "The van matches")
  for shelf in ["A", "B", "C", "D"] { press(tab, "Tray {shelf} is laid out") }
}

pub fn prepare(tab: BrowserTab, return_day: Str = thursday) {
  go_to_van(tab, return_day: return_day)
  lay_out(tab)
}

pub fn at_van() -> BrowserTab {
  tab = open_tab("/")
  go_to_van(tab)
  tab
}

pub fn at_door() -> BrowserTab {
  tab = open_tab("/")
  prepare(tab)
  tab
}

pub fn run_out_and_shut(tab: BrowserTab) {
  wait(90s)
  press(tab, "The door is shut")
}

pub fn do_steps(tab: BrowserTab, count: Int) {
  for _ in 0..count { press(tab, "Done") }
}

pub fn step_number(tab: BrowserTab) -> Text { tab.texts(css(".step-number")).join("") }

pub fn door_bar(tab: BrowserTab) -> List<Text> { tab.texts(css(".timer, .door-state, .time-left")) }

pub fn record(tab: BrowserTab, celsius: Str) {
  tab.type("Temperature in °C", celsius)
  tab.click("Record it")
}

// The door was open for twenty seconds.
pub fn at_closing() -> BrowserTab {
  tab = at_door()
  press(tab, "Open the door")
  do_steps(tab, 19)
  press(tab, "The door is shut")
  tab
}

pub fn sign(tab: BrowserTab) {
  tab.type("Your name", "Ada")
  tab.click("Sign the record")
}

// From the first step, with the door still shut.
pub fn load_and_sign(tab: BrowserTab) {
  press(tab, "Open the door")
  while tab.is_visible("Done") { do_steps(tab, 1) }
  press(tab, "The door is shut")
  record(tab, "4.0")
  sign(tab)
}

pub fn end_unsigned(tab: BrowserTab, reason: Str = "Too warm") {
  tab.click("Can't finish this visit?")
  end_for(tab, reason)
}

// The dialog that ends a visit has to be open.
pub fn end_for(tab: BrowserTab, reason: Str) {
  tab.type("What went wrong?", reason)
  tab.click("End the visit")
}

pub fn days_later(tab: BrowserTab, days: Int) -> BrowserTab {
  tab.close()
  wait(24h * days)
  open_tab("/")
}

pub fn reset_sample(tab: BrowserTab) {
  for button in ["Records", "Reset the sample", "Reset"] { tab.click(button) }
}

pub fn wait_left(tab: BrowserTab) -> Text { tab.texts(css(".ring text")).join("") }

// Each batch on the screen, with its day of March.
pub fn van(tab: BrowserTab) -> List<Text> {
  Spiral.all.flat_map(
    spiral => List.filled_by(tab.count(css(".crate-{spiral.name} .batch")), index => {
      name = "{spiral.label} batch {index + 1}"
      (packs, date) = (tab.value("Packs in {name}"), tab.value("Use-by date of {name}"))
      "{spiral.label} {packs} of {date.replace("2027-03-", "")}"
    })
  )
}

pub const van_after_sample: List<Text> = [
  "A1 2 of 05", "A2 2 of 06", "B1 2 of 02", "B2 1 of 07", "B3 3 of 06", "C2 2 of 08", "D1 2 of 11",
  "D3 1 of 10",
]

pub fn packs_in_van(tab: BrowserTab) -> Int {
  van(tab).sum(batch => batch.split(' ').list()[1].to_int() else panic("not a count"))
}

pub fn chosen(tab: BrowserTab) -> Text { tab.texts(css(".here b")).join("") }

pub fn go_to_depot(tab: BrowserTab) {
  for button in ["Route", "Edit the van"] { press(tab, button) }
}

// Route has to be open.
pub fn add_machine(tab: BrowserTab, name: Str) {
  tab.type("New machine's name", name)
  press(tab, "Add machine")
}

pub fn go_to_new_machine(tab: BrowserTab, name: Str) {
  press(tab, "Route")
  add_machine(tab, name)
  press(tab, "Choose {name}")
}

pub fn route_list(tab: BrowserTab) -> List<Text> {
  (names, standings) = (tab.texts(css(".stop b")), tab.texts(css(".stop .badge")))
  List.filled_by(names.size, i => "{names[i]}: {standings[i]}")
}

pub fn at_route(tab: BrowserTab) -> BrowserTab {
  press(tab, "Route")
  tab
}

// Town hall is chosen, and Route is open.
pub fn after_two_visits() -> BrowserTab {
  tab = at_door()
  load_and_sign(tab)
  go_to_new_machine(tab, "Town hall")
  prepare(tab, return_day: "2027-03-03")
  load_and_sign(tab)
  press(tab, "Start the next visit")
  tab
}

pub fn save_day(tab: BrowserTab, date: Str) {
  tab.type("New due day", date)
  press(tab, "Save")
}

pub fn move(tab: BrowserTab, machine: Str, date: Str) {
  press(tab, "Move {machine}")
  save_day(tab, date)
}

pub fn refusal(tab: BrowserTab) -> Text { tab.texts(css(".refusal")).join("") }
