// The machines that she serves, and which of them she's at.
import json { Json }
import unicode
import ./door { Door }
import ./entries { Entries }
import ./refill { Day }

pub const most_machines = 20
pub const longest_name = 40

// No machine gets the id of one that was removed, since records still have that.
pub type MachineId = Int

// How a machine's last visit ended. An unsigned one may have left it warm, so its door is kept.
// After a signed one, it's due on the return day until she moves that.
pub type Standing = unsigned(Door) | unvisited | due(Day)
pub Standing is Json

pub data Machine is Json { name: Text, standing: Standing = :unvisited }

// Why a machine can't be added or renamed.
pub type NameRefusal = blank_name | long_name | taken_name | full_route | visit_under_way

pub type Route {
  pub readonly machines: Map<MachineId, Machine>,
  pub readonly chosen: MachineId,
  // The entries of every machine but the chosen one, whose entries she's working on.
  pub readonly set_aside: Map<MachineId, Entries> = Map(),
  pub readonly next_id: MachineId = 1,
}
  claim @machines.has(@chosen) and @machines.size <= 20
  claim every id, _ in @machines { id < @next_id and @set_aside.has(id) == (id != @chosen) }
  claim every id, _ in @set_aside { @machines.has(id) }
  claim every pub method {
    if has_good_names(old self) { has_good_names(self) }
  }

// This isn't checked as a save is read, or new Unicode tables could lose her the whole route.
pub spec fn has_good_names(route: Route) -> Bool {
  every id, machine in route.machines { is_good_name(machine.name, route, id) }
}

// The name has 1 to 40 characters, and no machine but `owner` has it.
pub spec fn is_good_name(name: Str, route: Route, owner: MachineId) -> Bool {
  1 <= unicode.grapheme_count(name) <= 40 and every id, other in route.machines {
    id == owner or unicode.name_key(other.name) != unicode.name_key(name)
  }
}

pub Route is Json

pub fn Route.of_sample() -> Route {
  var machines = Map<MachineId, Machine>()
  machines[0] = Machine { name: "Sample machine" }
  Route { machines, chosen: 0 }
}

pub fn Route.here(self) -> read Machine { @machines[@chosen] }

pub fn Route.set_standing(edit self, standing: Standing) {
  claim @chosen == old @chosen and @here().standing == standing

  @machines[@chosen].standing = standing
}

pub fn Route.due_day(self, id: MachineId) -> Day? {
  if @machines.get(id)?.standing is some(:due(day)) { day } else { none }
}

pub fn Route.set_due_day(edit self, id: MachineId, day: Day) {
  // Giving an unsigned machine a due day would lift its wait and its check.
  proved require @due_day(id) is not none

  @machines[id].standing = :due(day)
}

fn Route.refusal_of(self, name: Str, owner: MachineId) -> NameRefusal? {
  claim (result is none) == is_good_name(name, self, owner)

  (length, key) = (unicode.grapheme_count(name), unicode.name_key(name))
  if length < 1 { return :blank_name }
  if length > longest_name { return :long_name }
  if @machines.any((id, other) => id != owner and unicode.name_key(other.name) == key) {
    return :taken_name
  }

  none
}

pub fn Route.add(edit self, typed: Str) -> NameRefusal? {
  spec id = old @next_id
  claim (result is none)
    == (old @machines.size < 20 and is_good_name(unicode.trim(typed), old self, id))
  claim if result is none {
    @machines.get(id) == Machine { name: unicode.trim(typed) }
      and @set_aside.get(id) == Entries.of_empty_machine()
  } else {
    identical(self, old self)
  }

  name = unicode.trim(typed)
  if @machines.size == most_machines { return :full_route }
  if @refusal_of(name, @next_id) is some(refusal) { return refusal }
  @machines[@next_id] = Machine { name }
  @set_aside[@next_id] = Entries.of_empty_machine()
  @next_id += 1
  none
}

pub fn Route.rename(edit self, id: MachineId, typed: Str) -> NameRefusal? {
  claim (result is none) == is_good_name(unicode.trim(typed), old self, id)
  claim if result is none and @machines.has(id) {
    @machines[id].name == unicode.trim(typed)
  } else {
    identical(self, old self)
  }

  name = unicode.trim(typed)
  if @refusal_of(name, id) is some(refusal) { return refusal }
  if @machines.has(id) { @machines[id].name = name }
  none
}

// Swaps the entries of the machine that she's leaving for those of the one that she chooses. It
// returns none if that's chosen already, or isn't on the route.
pub fn Route.choose(edit self, id: MachineId, leaving: Entries) -> Entries? {
  entries = try @set_aside.swap_remove(id)
  @set_aside[@chosen] = leaving
  @chosen = id
  entries
}

// The chosen machine has to be left first, so the only one can't be removed.
pub fn Route.remove(edit self, id: MachineId) {
  if id == @chosen { return }
  _ = @machines.swap_remove(id)
  _ = @set_aside.swap_remove(id)
}

fn Machine.place_in_list(self) -> (Int, Int, Text) {
  key = unicode.name_key(@name)
  match @standing {
    :unsigned(_) => (0, 0, key)
    :unvisited => (1, 0, key)
    :due(day) => (2, day, key)
  }
}

spec fn may_come_before(first: Machine, second: Machine) -> Bool {
  is_by_name = unicode.name_key(first.name) <= unicode.name_key(second.name)
  match (first.standing, second.standing) {
    (:unsigned(_), :unsigned(_)) | (:unvisited, :unvisited) => is_by_name
    (:due(day), :due(other_day)) => day < other_day or (day == other_day and is_by_name)
    (:unsigned(_), _) | (:unvisited, :due(_)) => true
    else => false
  }
}

pub fn Route.listed(self) -> List<MachineId> {
  claim is_permutation(result, @machines.keys())
  claim every place in 1..result.size {
    may_come_before(@machines[result[place - 1]], @machines[result[place]])
  }

  @machines.keys().sorted_by(id => @machines[id].place_in_list())
}
