// How the logbook is saved, and how an earlier release's save is read.
part of logbook

pub Logbook is Json {
  is_saved = true
  version = 2

  fn upgrade(take old: LogbookV1) -> Logbook {
    var route = Route.of_sample()
    if old.history.first() is some(last) { route.set_standing(standing_after(last)) }
    Logbook {
      limits: old.limits,
      prep: old.prep,
      visit: old.visit,
      history: old.history.map(visit => record_of(visit, route)),
      route,
      has_lost_limits: old.has_lost_limits,
    }
  }
}

// This was saved when the page knew only one machine.
type LogbookV1 {
  limits: Limits = Limits {},
  prep: Prep,
  visit: Visit? = none,
  history: List<Visit> = [],
  has_lost_limits: Bool = false,
}
  claim if @has_lost_limits { @visit is none }

pub LogbookV1 is Json

// An earlier release planned the visit after an unsigned one with no wait or check.
fn Logbook.repair_missing_check(edit self) {
  visit = @visit else return
  if visit.door.needs_check or @unsigned_door() is none { return }
  planned_at = visit.door.clock
  @replan()
  @start_visit(planned_at)
}
