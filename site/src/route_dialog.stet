import icons { Icon }
import time
import widgets/dialog
import ./clock
import ./date_field { DateField }
import ./guide
import ./labels
import ./logbook { DueDayRefusal }
import ./refill { Day }
import ./route { Machine, MachineId, NameRefusal, Standing, longest_name, most_machines }
import ./store
import ./van_screen { DepotVan }

const visit_under_way =
  "A visit is under way. Until it ends, the route, the chosen machine, the van and the fill "
    + "levels can't be changed."

fn why_not_that_name(refusal: NameRefusal) -> Text {
  match refusal {
    :blank_name => "Enter a name."
    :long_name => "A name can have up to {longest_name} characters."
    :taken_name => "Another machine has that name."
    :full_route => "A route can have up to {most_machines} machines."
    :visit_under_way => visit_under_way
  }
}

fn why_not_that_day(refusal: DueDayRefusal) -> Text {
  match refusal {
    :visit_under_way => visit_under_way
    :no_due_day => "This machine no longer has a due day to move."
    :past_day => "That day has passed. Today is {labels.day_with_year(clock.today)}."
    :food_expires(use_by) =>
      "This machine holds food with a use-by date of {labels.full_day(use_by)}, so its visit can't "
        + "be put off beyond that day."
    :food_expired => "This machine's food has expired, so it needs a visit, which can't be put off."
  }
}

pub view RouteDialog(on.close) {
  var shows_van = false

  <dialog.Dialog class="route" aria-label="Your route" on.close={on.close()}>
    <div class="stack">
      if @shows_van and not store.book.is_under_way() {
        <DepotVan on.done={@shows_van = false}/>
      } else {
        <Machines on.edit_van={@shows_van = true} on.close={on.close()}/>
      }
    </div>
  </dialog.Dialog>
}

view Machines(on.edit_van, on.close) {
  live route = store.book.route

  fn choose(id: MachineId) {
    is_another = id != @route.chosen
    store.choose_machine(id)
    if @route.chosen != id { return }  // Another tab has begun a visit, or removed this machine.
    if is_another { guide.go_to(:count) }
    on.close()
  }

  <div class="row">
    <h2>"Your route"</h2>
    <button class="end" autofocus on.click={on.close()}>"Close"</button>
  </div>
  if store.book.is_under_way() {
    <p class="alert warning locked" role="alert">{visit_under_way}</p>
  }
  <button disabled={store.book.is_under_way()} on.click={on.edit_van()}>
    <Icon name={icons.truck}/>"Edit the van"
  </button>
  <ul aria-label="Machines" tabindex="-1">
    for id in @route.listed() {
      machine = @route.machines.get(id) else continue
      <MachineRow id={id} machine={machine} on.choose={choose(id)}/>
    }
  </ul>
  <NameForm label="New machine's name"/>
}

view MachineRow(id: MachineId, machine: Machine, on.choose) {
  var is_renaming = false

  // The due day when she pressed Move. If another tab takes that away, the form stays to say so.
  var moving_from: Day? = none
  live is_chosen = id == store.book.route.chosen
  live is_locked = store.book.is_under_way()

  action remove() {
    skip if running

    detail = "Its load, its fill levels and any check that it owes are forgotten. Its records stay."
    if await dialog.confirm(
      "Remove {machine.name}?",
      detail,
      accept: "Remove it",
      is_destructive: true,
    ) {
      was_at = store.book.route.chosen
      store.remove_machine(id)
      if store.book.route.chosen != was_at { guide.go_to(:count) }
    }
  }

  <li class="panel stop" class.chosen={@is_chosen}>
    <div class="about">
      <b class="machine-name">{machine.name}</b>
      <StandingBadge standing={machine.standing}/>
      if store.book.expiring_food(id, clock.today) is some(use_by) { <Expiry use_by={use_by}/> }
    </div>
    if @is_renaming {
      <NameForm
        label="New name"
        renamed={id}
        first_name={machine.name}
        on.done={@is_renaming = false}
      />
    } else if @moving_from is some(due) {
      <DueDayForm id={id} first_day={due} on.done={@moving_from = none}/>
    } else {
      <div class="buttons">
        verb = if @is_chosen { "Stay at" } else { "Choose" }
        <button
          class.primary={not @is_chosen}
          aria-label="{verb} {machine.name}"
          disabled={@is_locked}
          on.click={on.choose()}
        >
          if @is_chosen { "Stay" } else { "Choose" }
        </button>
        if machine.standing is :due(due) {
          <button
            aria-label="Move {machine.name}"
            disabled={@is_locked}
            on.click={@moving_from = due}
          >
            "Move"
          </button>
        }
        <button
          aria-label="Rename {machine.name}"
          disabled={@is_locked}
          on.click={@is_renaming = true}
        >
          "Rename"
        </button>
        <button
          aria-label="Remove {machine.name}"
          disabled={@is_locked or store.book.route.machines.size == 1}
          on.click={remove()}
        >
          "Remove"
        </button>
      </div>
    }
  </li>
}

view StandingBadge(standing: Standing) {
  match standing {
    :unsigned(_) => <span class="badge danger">"Not signed off"</span>
    :unvisited => <span class="badge">"Never visited"</span>
    :due(day) if day < clock.today => <span class="badge danger">
      "Overdue, was due {labels.full_day(day)}"
    </span>
    :due(day) if day == clock.today => <span class="badge warning">"Due today"</span>
    :due(day) => <span class="badge success">"Due {labels.full_day(day)}"</span>
  }
}

view Expiry(use_by: Day) {
  live has_passed = use_by < clock.today

  <p class="expiry" class.danger={@has_passed} class.warning={not @has_passed}>
    <Icon name={icons.triangle_alert}/>
    if @has_passed {
      "Holds food that expired on {labels.full_day(use_by)}."
    } else {
      "Holds food with a use-by date of {labels.full_day(use_by)}, before it's due."
    }
  </p>
}

// It adds a machine, unless it's given one to rename.
view NameForm(label: Str, renamed: MachineId? = none, first_name: Str = "", on.done) {
  var name = Text(first_name)
  var refusal: NameRefusal? = none

  fn save() {
    @refusal = if renamed is some(id) {
      store.rename_machine(id, @name)
    } else {
      store.add_machine(@name)
    }

    if @refusal is not none { return }
    @name = ""
    on.done()
  }

  <form class="entry" on.submit={save()}>
    <label>
      {label}
      <input
        autocomplete="off"
        autofocus={renamed is not none}
        aria-invalid={@refusal is not none}
        disabled={store.book.is_under_way()}
        value={edit @name}
        on.input={@refusal = none}
      />
    </label>
    <button disabled={store.book.is_under_way()}>
      if renamed is none { "Add machine" } else { "Save" }
    </button>
    if renamed is not none {
      <button type="button" on.click={on.done()}>"Cancel"</button>
    }
    if @refusal is some(refused) {
      <p class="danger refusal" role="alert">{why_not_that_name(refused)}</p>
    }
  </form>
}

type DayProblem = unreadable | refused(DueDayRefusal)

view DueDayForm(id: MachineId, first_day: Day, on.done) {
  var typed = "{labels.date_of(first_day)}"
  var problem: DayProblem? = none

  fn save() {
    @problem = if time.Date.parse(@typed) is some(date) {
      store.move_due_day(id, date.day_number()).map(refusal => DayProblem.refused(refusal))
    } else {
      :unreadable
    }

    if @problem is none { on.done() }
  }

  // Without novalidate, the browser would stop a half-typed date before the page could say why.
  <form class="entry" novalidate on.submit={save()}>
    <label>
      "New due day"
      <DateField
        autofocus
        aria-invalid={@problem is not none}
        disabled={store.book.is_under_way()}
        value={edit @typed}
        on.input={@problem = none}
      />
    </label>
    <button disabled={store.book.is_under_way()}>"Save"</button>
    <button type="button" on.click={on.done()}>"Cancel"</button>
    if @problem is some(problem) {
      <p class="danger refusal" role="alert">
        match problem {
          :unreadable => "Enter a date, with its day, month and four-digit year."
          :refused(refusal) => "{why_not_that_day(refusal)}"
        }
      </p>
    }
  </form>
}
