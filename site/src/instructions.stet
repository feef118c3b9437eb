// The words of a step. Coils are counted from 0 in the code, and from 1 for the driver.
import ./labels { full_day }
import ./refill { Day, Pack, Refill }
import ./steps { Step, Task, packs_moved }

// Packs of one date that lie side by side, both before and after, and so are handled together.
data Run { use_by: Day, from: Int?, to: Int, count: Int = 1 }

fn Run.goes_on_with(self, pack: Pack) -> Bool {
  pack.use_by == @use_by and pack.from == @from.map(coil => coil + @count)
}

fn runs(packs: [Pack]) -> List<Run> {
  var found = List<Run>()
  for coil, pack in packs {
    if found.last()?.goes_on_with(pack) else false {
      found[found.size - 1].count += 1
    } else {
      found.push(Run { use_by: pack.use_by, from: pack.from, to: coil })
    }
  }

  found
}

fn Run.packs(self) -> Text { "{@count} dated {full_day(@use_by)}" }

fn Run.coils_from(self, first: Int) -> Text {
  if @count == 1 { "coil {first + 1}" } else { "coils {first + 1}–{first + @count}" }
}

pub fn tray_lines(refill: Refill) -> List<Text> {
  new_runs = runs(refill.packs).filter(run => run.from is none)
  if new_runs.is_empty() { return ["Nothing to load"] }
  new_runs.map(run => "{run.packs()}, for {run.coils_from(run.to)}")
}

pub fn title(step: Step, refill: Refill) -> Text {
  spiral = step.spiral.label
  if step.task == :load { return "Load {refill.loaded().size} into {spiral}" }
  match (refill.pulled().size, packs_moved(refill)) {
    (0, moved) => "Move {moved} in {spiral}"
    (pulled, 0) => "Pull {pulled} from {spiral}"
    (pulled, moved) => "Pull {pulled} from {spiral}, and move {moved}"
  }
}

pub type Verb = pull | move | load

pub data Line { verb: Verb, text: Text }

pub fn lines(task: Task, refill: Refill) -> List<Line> {
  match task {
    :clear => pull_lines(refill) + move_lines(refill)
    :load => load_lines(refill)
  }
}

fn pull_lines(refill: Refill) -> List<Line> {
  runs(refill.pulled()).filter_map(run => {
    from = try run.from
    Line { verb: :pull, text: "Pull {run.packs()} from {run.coils_from(from)}." }
  })
}

fn move_lines(refill: Refill) -> List<Line> {
  var moves = List<Line>()
  for run in runs(refill.packs) {
    from = run.from else continue
    if from == run.to { continue }
    way = if run.to < from { "forward" } else { "back" }
    text = "Move {run.packs()} {way}, from {run.coils_from(from)} to {run.coils_from(run.to)}."
    moves.push(Line { verb: :move, text })
  }

  // One run may be standing where another has to go.
  if moves.size > 1 {
    moves.insert(0, Line {
      verb: :move,
      text: "Lift out all {packs_moved(refill)} that move first.",
    })
  }

  moves
}

fn load_lines(refill: Refill) -> List<Line> {
  runs(refill.packs).filter(run => run.from is none).map(run => {
    place = "{run.coils_from(run.to)}, {neighbors(run, refill.packs)}"
    Line { verb: :load, text: "Load {run.packs()} into {place}." }
  })
}

// She loads from the front, so a pack behind the run is only there yet if it's an old one.
fn neighbors(run: Run, packs: [Pack]) -> Text {
  var words: Text = "at the front"
  if run.to > 0 {
    words = "behind the {full_day(packs[run.to - 1].use_by)} pack"
  }

  if packs.get(run.to + run.count) is some(next) and not next.is_new() {
    words += " and ahead of the {full_day(next.use_by)} pack"
  }

  words
}
