import time
import ./date_field { DateField }
import ./guide
import ./labels
import ./parts { Actions, Figure, Figures, Heading, MainButton }
import ./refill { Day, totals }
import ./store

const days_offered = 8

pub view DateScreen() {
  live prep = store.book.prep
  live saved_date = @prep.return_day.map(day => labels.date_of(day))
  var typed: time.Date? = @saved_date

  fn save() {
    day = @typed.map(date => date.day_number())
    store.prepare(it => it.set_return_day(day))
  }

  fn pick(day: Day) {
    @typed = labels.date_of(day)
    save()
  }

  <Heading title="When will you be back?">
    "Any pack dated before that day comes out now. The longer you're away, the more you lose."
  </Heading>
  <div class="days">
    for days in 1..=days_offered {
      <DayButton day={@prep.day + days} on.pick={pick(@prep.day + days)}/>
    }
  </div>
  <label>
    "Next visit date"
    <DateField
      value={edit @typed}
      is_outdated={@prep.as_return_day(@typed?.day_number()) != @prep.return_day}
      on.input={save()}
      on.replace={@typed = @saved_date}
    />
  </label>
  if @prep.return_day is some(day) {
    <Forecast day={day}/>
  } else if @typed is not none {
    <p class="alert danger" role="alert">
      "Choose a day after today, {labels.full_day(@prep.day)}."
    </p>
  }
  <Actions>
    <button on.click={guide.go_to(:count)}>"Back"</button>
    <MainButton disabled={@prep.return_day is none} on.press={guide.go_to(:van)}>
      "Check the van"
    </MainButton>
  </Actions>
}

view DayButton(day: Day, on.pick) {
  live prep = store.book.prep
  live sums = totals(@prep.plan_for(day))

  <button class="plain panel day" aria-pressed={@prep.return_day == day} on.click={on.pick()}>
    <small>{labels.days_ahead(day - @prep.day)}</small>
    <b>{labels.full_day(day)}</b>
    <span class="bar">
      <span class="pulled" style.flex-grow={@sums.pulled}></span>
      <span style.flex-grow={@sums.kept}></span>
    </span>
    <span class="loss">"Pull {@sums.pulled} of {@sums.pulled + @sums.kept}"</span>
  </button>
}

view Forecast(day: Day) {
  live prep = store.book.prep
  live sums = totals(@prep.plan_for(day))

  <h3>"Back on {labels.full_day(day)}, {labels.days_ahead(day - @prep.day)}"</h3>
  <Figures>
    <Figure label="To pull" value="{@sums.pulled}"/>
    <Figure label="To keep" value="{@sums.kept}"/>
    <Figure label="To load" value="{@sums.loaded}"/>
    <Figure label="Short" value="{@sums.short}"/>
  </Figures>
}
