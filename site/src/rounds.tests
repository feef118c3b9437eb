// Follows a model of the real machine, coil by coil, through several visits. The logbook is only
// told how many packs are left, and the machine only changes by sales and by the steps' words.
import json
import ./instructions
import ./labels { full_day }
import ./logbook { Logbook }
import ./machine { Shelf, Spiral }
import ./obedient { obey }
import ./refill { Day, Row }
import ./sample { Batch }
import ./visit { Move }

const first_day = 100

// Six labels, where "" is an empty coil.
type Coils = List<Text>

fn coils_of(row: Row) -> Coils {
  List.filled_by(6, coil => (row.get(coil) else none).map(day => full_day(day)) else "")
}

fn days_in(spiral: Coils) -> List<Day> {
  calendar = List.filled_by(60, days => Day(first_day - 5 + days))
  spiral
    .filter(label => label != "")
    .map(label => calendar.first_where(day => full_day(day) == label) else panic("not a date"))
}

fn turn_until_a_pack_drops(edit spiral: Coils) {
  while spiral.any(label => label != "") {
    spiral.push("")
    if spiral.remove(0) != "" { return }
  }
}

type Few = Int where 0 <= it <= 4
type Life = Int where 0 <= it <= 9
type StepCount = Int where 0 <= it <= 24

// `van` has each batch's count and days of life, or is none for the sample delivery. The spirals
// take turns at the numbers in `sales`, which are made after the visit.
data Round {
  extra_days_away: Few,
  van: List<(Few, Life)>? = none,
  ends_after: StepCount? = none,
  sales: [Few; 5] = [0; 5],
}

type Rounds = List<Round> where it.size <= 4

type World { book: Logbook, spirals: List<Coils> }

fn World.new() -> World {
  book = Logbook(first_day)
  World { spirals: book.prep.stocks.map(stock => coils_of(stock.found())), book }
}

fn World.prepare(edit self, round: Round) {
  left = @spirals.map(spiral => days_in(spiral).size)
  @book.prepare(prep => {
    today = prep.day
    for spiral in Spiral.all {
      prep.set_left(spiral, left[Int(spiral)])
      van = round.van else continue
      prep.set_van(spiral, van.map(((count, life)) => Batch { count, use_by: today + life }))
    }

    prep.set_return_day(today + 1 + round.extra_days_away)
    prep.confirm_van()
    for shelf in Shelf.all {
      prep.confirm_count(shelf)
      prep.confirm_tray(shelf)
    }
  })

  expect @book.prep.stocks.map(stock => coils_of(stock.found())) == @spirals
}

fn World.visit(edit self, ends_after: StepCount?) {
  now = Moment.epoch() + 24h * Int(@book.prep.day)
  @book.start_visit(now)
  visit = copy @book.visit else panic("the visit didn't start")
  if @book.history.first()?.visit.ending is some(:abandoned(_)) {
    @book.apply(:record(4.0), now, visit.day)
  }

  @book.apply(:open_door, now, visit.day)
  for done, step in visit.steps() {
    if ends_after == done { break }
    place = Int(step.spiral)
    obey(edit @spirals[place], instructions.lines(step.task, visit.plan[place]))
    @book.apply(:finish_step, now, visit.day)
  }

  ending: Move = if ends_after is none { :sign_off("Ada") } else { :abandon("Jammed") }
  for move in [Move.shut_door, :record(4.0), ending] { @book.apply(move, now, visit.day) }
  @book.next_visit()
  expect @book.visit is none
  expect @book.prep.stocks.map(stock => coils_of(stock.last_load)) == @spirals
}

fn follow(rounds: [Round]) {
  var world = World()
  for round in rounds {
    world.prepare(round)
    return_day = world.book.prep.day + 1 + round.extra_days_away
    world.visit(round.ends_after)
    for place in 0..world.spirals.size {
      edit spiral = world.spirals[place]
      if round.ends_after is none {
        days = days_in(spiral)
        expect days == days.sorted() and days.all(day => day >= return_day)
        expect not spiral[..days.size].has("")
      }

      for _ in 0..round.sales[place % 5] { turn_until_a_pack_drops(edit spiral) }
    }

    world.book = json.decode_saved<Logbook>(json.encode(world.book))
    world.book.catch_up(return_day)
  }
}

test "the sample's visit can end after any step, and the next puts the real machine right" {
  (ends_after, sold) = (each(0..=19), each(0..=1))
  follow([Round { extra_days_away: 2, ends_after, sales: [sold; 5] }, Round { extra_days_away: 0 }])
}

test "the logbook agrees with the real coils, whatever is sold and wherever visits end" (
  rounds: Rounds,
) {
  follow(rounds + [Round { extra_days_away: 0 }])
}
