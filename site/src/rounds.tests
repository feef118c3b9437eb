// Follows a model of three real machines and the van, pack by pack, through several visits. The
// logbook is only told how many packs are left, and a machine only changes by sales and by the
// steps' words.
import json
import ./instructions
import ./labels { full_day }
import ./logbook { Logbook }
import ./obedient { obey }
import ./refill { Day, Level, Row }
import ./shelves { Shelf, Spiral }
import ./van { Batch }
import ./visit { VisitEvent }

const first_day = 100

// Six labels, where "" is an empty coil.
type Coils = List<Text>

fn coils_of(row: Row) -> Coils {
  List.filled_by(6, coil => (row.get(coil) else none).map(day => full_day(day)) else "")
}

fn days_in(spiral: Coils) -> List<Day> {
  calendar = List.filled_by(60, days => Day(first_day - 5 + days))
  spiral
    .filter(label => label != "")
    .map(label => calendar.first_where(day => full_day(day) == label) else panic("not a date"))
}

fn turn_until_a_pack_drops(edit spiral: Coils) {
  while spiral.any(label => label != "") {
    spiral.push("")
    if spiral.remove(0) != "" { return }
  }
}

type Few = Int where 0 <= it <= 4
type Life = Int where 0 <= it <= 9
type StepCount = Int where 0 <= it <= 24
type Stop = Int where 0 <= it <= 2

// `van` has each batch's count and days of life, or is none if she goes on with what's left. The
// spirals take turns at the numbers in `levels`, and at those in `sales`, which are made after the
// visit. She then tries each of `moves`, which has a machine and its due day, counted from
// yesterday. The allowance runs out just as she finishes a step that's in `late_steps`, or before
// she starts it if the visit ends there.
data Round {
  extra_days_away: Few,
  stop: Stop = 0,
  van: List<(Few, Life)>? = none,
  levels: [Level; 5]? = none,
  ends_after: StepCount? = none,
  late_steps: List<StepCount> = [],
  sales: [Few; 5] = [0; 5],
  moves: List<(Stop, Life)> = [],
  is_last_today: Bool = true,
}

type Rounds = List<Round> where it.size <= 6

type RealMachine {
  spirals: List<Coils> = List.filled(12, coils_of([])),
  levels: List<Level> = List.filled(12, 6),
  due: Day? = none,
  // She doesn't know what has been sold since.
  dates_last_seen: List<Day> = [],
  owes_check: Bool = false,
}

// `crates` has the date of each pack in the van, food by food.
type World { book: Logbook, machines: List<RealMachine>, crates: List<List<Day>>, visits: Int = 0 }

fn crates_of(book: Logbook) -> List<List<Day>> {
  book.prep.stocks.map(stock => stock.van.flat_map(batch => List.filled(batch.count, batch.use_by)))
}

fn World.new() -> World {
  var book = Logbook(first_day)
  for name in ["Library", "Works"] { expect book.add_machine(name) is none }
  first = RealMachine { spirals: book.prep.stocks.map(stock => coils_of(stock.entries().found())) }
  World { machines: [first, RealMachine {}, RealMachine {}], crates: crates_of(book), book }
}

fn World.prepare(edit self, round: Round) {
  today = @book.prep.day
  if round.van is some(van) {
    for spiral in Spiral.all {
      @book.set_van(spiral, van.map(((count, life)) => Batch { count, use_by: today + life }))
      @crates[Int(spiral)] = van.flat_map(((count, life)) => List.filled(count, Day(today + life)))
    }
  }

  @book.choose_machine(round.stop)
  edit real = @machines[round.stop]
  if round.levels is some(levels) { real.levels = List.filled_by(12, place => levels[place % 5]) }
  left = real.spirals.map(spiral => days_in(spiral).size)
  @book.prepare(prep => {
    for place, spiral in Spiral.all {
      prep.set_left(spiral, left[place])
      if round.levels is some(levels) { prep.set_level(spiral, levels[place % 5]) }
    }

    prep.set_return_day(today + 1 + round.extra_days_away)
    prep.confirm_van()
    for shelf in Shelf.all {
      prep.confirm_count(shelf)
      prep.confirm_tray(shelf)
    }
  })

  expect @book.prep.stocks.map(stock => coils_of(stock.entries().found())) == real.spirals
}

fn World.visit(edit self, round: Round) {
  @visits += 1
  var now = Moment.epoch() + 24h * Int(@book.prep.day) + 1h * @visits
  @book.start_visit(now)
  visit = copy @book.visit else panic("the visit didn't start")
  edit real = @machines[round.stop]
  expect visit.door.needs_check == real.owes_check
  if real.owes_check { @book.apply(:record(4.0), now, visit.day) }

  for done, step in visit.steps() {
    @book.apply(:open_door, now, visit.day)
    is_late = round.late_steps.has(done)
    if is_late {
      now += 90s
      for event in [VisitEvent.finish_step, :shut_door, :abandon("Too soon")] {
        @book.apply(event, now, visit.day)
      }
    }

    if round.ends_after == done {
      if is_late { @book.apply(:answer(false), now, visit.day) }
      break
    }

    place = Int(step.spiral)
    before = copy real.spirals[place]
    obey(edit real.spirals[place], instructions.lines(step.task, visit.plan[place]))
    if step.task == :load {
      take_new_packs(edit @crates[place], before, real.spirals[place])
      expect days_in(real.spirals[place]).size <= real.levels[place]
    }

    if is_late {
      // A second tab may answer again.
      for _ in 0..2 { @book.apply(:answer(true), now, visit.day) }
      now += 60s
      @book.apply(:record(4.0), now, visit.day)
    } else {
      @book.apply(:finish_step, now, visit.day)
    }
  }

  real.owes_check = round.ends_after is not none
  real.due = if real.owes_check { none } else { visit.return_day }
  real.dates_last_seen = real.spirals.flat_map(spiral => days_in(spiral))
  ending: VisitEvent = if real.owes_check { :abandon("Jammed") } else { :sign_off("Ada") }

  // A second tab may end the visit again.
  for event in [VisitEvent.shut_door, :record(4.0), ending, ending] {
    @book.apply(event, now, visit.day)
  }

  @book.next_visit()
  expect @book.visit is none
  expect @book.prep.stocks.map(stock => coils_of(stock.entries().last_load)) == real.spirals
}

fn World.move_due_day(edit self, stop: Stop, day: Day) {
  today = @book.prep.day
  edit real = @machines[stop]
  is_allowed =
    real.due is not none and day >= today and real.dates_last_seen.all(use_by => use_by >= day)
  expect (@book.move_due_day(stop, day, today) is none) == is_allowed
  if is_allowed { real.due = day }
}

fn take_new_packs(edit crate: List<Day>, before: Coils, after: Coils) {
  for day in days_in(List.filled_by(6, coil => if before[coil] == "" { after[coil] } else { "" })) {
    _ = crate.remove(
      crate.find(day) else panic("she was told to load a pack that isn't in the van")
    )
  }
}

fn follow(rounds: [Round]) {
  var world = World()
  for round in rounds {
    world.prepare(round)
    return_day = world.book.prep.day + 1 + round.extra_days_away
    world.visit(round)
    edit real = world.machines[round.stop]
    for place in 0..real.spirals.size {
      edit spiral = real.spirals[place]
      if round.ends_after is none {
        days = days_in(spiral)
        expect days == days.sorted() and days.all(day => day >= return_day)
        expect not spiral[..days.size].has("")
        expect days.size >= real.levels[place] or world.crates[place].all(day => day < return_day)
      }

      for _ in 0..round.sales[place % 5] { turn_until_a_pack_drops(edit spiral) }
    }

    for (stop, days) in round.moves { world.move_due_day(stop, world.book.prep.day - 1 + days) }
    world.book = json.decode_saved<Logbook>(json.encode(world.book))
    if round.is_last_today { world.book.catch_up_and_repair(return_day) }
    expect crates_of(world.book) == world.crates
    for id, other in world.machines {
      standing = world.book.route.machines[id].standing
      expect (standing is :unsigned(_)) == other.owes_check
      earliest = other.dates_last_seen.min()
      is_marked =
        other.due is some(due) and earliest is some(day) and day < max(due, world.book.prep.day)
      expect world.book.expiring_food(id, world.book.prep.day)
        == (if is_marked { earliest } else { none })
      expect other.due == (if standing is :due(day) { some(day) } else { none })
    }
  }
}

test "the sample's visit can end after any step, and the next puts the real machine right" {
  (ends_after, sold) = (each(0..=19), each(0..=1))
  follow([Round { extra_days_away: 2, ends_after, sales: [sold; 5] }, Round { extra_days_away: 0 }])
}

test "the allowance can run out on any step of the sample, whether or not she finishes it" {
  step = each(0..=18)
  ends_after: StepCount? = each(some(step), some(step + 1), none)
  follow([
    Round { extra_days_away: 2, ends_after, late_steps: [step] },
    Round { extra_days_away: 0 },
  ])
}

test "the logbook agrees with the real coils and van, whatever is sold and wherever visits end" (
  rounds: Rounds,
) {
  follow(rounds + [Round { extra_days_away: 0 }])
}
