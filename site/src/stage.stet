// The six stages of a visit, and which of them she may be at.
import ./logbook { Logbook }
import ./prep { Prep }

pub table Stage | label: Str {
  count         | "Count"
  date          | "Next visit"
  van           | "Van stock"
  lay_out       | "Lay out"
  load          | "Load"
  sign_off      | "Sign off"
}

fn first_unfinished(prep: Prep) -> Stage {
  if not prep.is_counted() { return :count }
  if prep.return_day is none { return :date }
  if prep.is_van_checked { :lay_out } else { :van }
}

// While she's preparing, she can go back to any stage, but can't skip one.
pub fn nearest_allowed(wanted: Stage, book: Logbook) -> Stage {
  if book.visit is some(visit) {
    return if visit.showing == visit.steps().size or visit.ending is not none {
      :sign_off
    } else {
      :load
    }
  }

  furthest = first_unfinished(book.prep)
  if Int(wanted) < Int(furthest) { wanted } else { furthest }
}
