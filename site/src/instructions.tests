import ./obedient { obey }
import ./refill { coils }
import ./shelves { spiral_count }
import ./steps { steps_for }

const monday = 20_829

fn words(task: Task, refill: Refill) -> List<Text> {
  [title(Step { spiral: :b2, task }, refill)] + lines(task, refill).map(line => line.text)
}

test "expired packs are pulled, the rest come forward, and new stock goes behind" {
  refill = Refill([monday - 2, monday - 2, monday - 1, monday], [monday + 1, monday + 1], monday)
  expect words(:clear, refill) == [
    "Pull 3 from B2, and move 1",
    "Pull 2 dated Sat 9 Jan from coils 1–2.",
    "Pull 1 dated Sun 10 Jan from coil 3.",
    "Move 1 dated Mon 11 Jan forward, from coil 4 to coil 1.",
  ]
  expect words(:load, refill)
    == ["Load 2 into B2", "Load 2 dated Tue 12 Jan into coils 2–3, behind the Mon 11 Jan pack."]
}

test "old packs go back to let in new stock with an earlier date" {
  refill = Refill([monday + 1, monday + 1], [monday + 2, monday], monday)
  expect words(:clear, refill)
    == ["Move 2 in B2", "Move 2 dated Tue 12 Jan back, from coils 1–2 to coils 2–3."]
  expect words(:load, refill) == [
    "Load 2 into B2",
    "Load 1 dated Mon 11 Jan into coil 1, at the front and ahead of the Tue 12 Jan pack.",
    "Load 1 dated Wed 13 Jan into coil 4, behind the Tue 12 Jan pack.",
  ]
}

test "packs that change places are lifted out first, and packs that lie apart are named apart" {
  expect words(:clear, Refill([monday - 1, monday + 1, monday - 1, monday, monday], [], monday))
    == [
      "Pull 2 from B2, and move 3",
      "Pull 1 dated Sun 10 Jan from coil 1.",
      "Pull 1 dated Sun 10 Jan from coil 3.",
      "Lift out all 3 that move first.",
      "Move 2 dated Mon 11 Jan forward, from coils 4–5 to coils 1–2.",
      "Move 1 dated Tue 12 Jan back, from coil 2 to coil 3.",
    ]
}

type Offset = Int where -2 <= it <= 3

test "doing just what the steps say leaves the spiral as it was planned" (
  left: List<Offset?>,
  van: List<Offset>,
) {
  found = left[..min(left.size, coils)].map(held => held.map(days => Day(monday + days)))
  refill = Refill(found, van.map(days => Day(monday + days)), monday)
  var spiral =
    List.filled_by(coils, coil => (found.get(coil) else none).map(day => full_day(day)) else "")
  for step in steps_for(List.filled(spiral_count, refill)) {
    if step.spiral == :b2 { obey(edit spiral, lines(step.task, refill)) }
  }

  expect spiral == List.filled_by(
    coils,
    coil => refill.packs.get(coil).map(pack => full_day(pack.use_by)) else "",
  )
}
