// Adding, renaming, choosing and removing the route's machines.
part of logbook

pub fn Logbook.add_machine(edit self, name: Str) -> NameRefusal? {
  if @is_under_way() { :visit_under_way } else { @route.add(name) }
}

pub fn Logbook.rename_machine(edit self, id: MachineId, name: Str) -> NameRefusal? {
  if @is_under_way() { :visit_under_way } else { @route.rename(id, name) }
}

pub fn Logbook.choose_machine(edit self, id: MachineId) {
  claim if not old @is_under_way() and id != old @route.chosen and (old @route).machines.has(id) {
    @route.chosen == id
      and is_untouched(old @route.chosen, old self, self)
      and @visit is none
      and @prep.counted.is_empty()
      and not @prep.is_van_checked
      and @prep.laid_out.is_empty()
  } else {
    identical(self, old self)
  }

  if @is_under_way() { return }
  entries = @route.choose(id, @prep.entries()) else return
  @visit = none
  @prep = @prep.with_entries(entries)
}

pub fn Logbook.remove_machine(edit self, id: MachineId) {
  claim every other, _ in (old @route).machines { other == id or @route.machines.has(other) }
  claim if id != old @route.chosen {
    @route.chosen == old @route.chosen
      and identical(@prep, old @prep)
      and identical(@visit, old @visit)
  }

  claim if not old @is_under_way() and (any other, _ in (old @route).machines { other != id }) {
    not @route.machines.has(id)
  }

  if @is_under_way() { return }
  if id == @route.chosen {
    next = @route.listed().first_where(other => other != id) else return
    @choose_machine(next)
  }

  @route.remove(id)
}
