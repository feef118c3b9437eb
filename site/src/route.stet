// The machines that she serves, and which of them she's at.
import json { Json }
import ./door { Door }
import ./refill { Day }

// No machine gets the id of one that was removed, since records still have that.
pub type MachineId = Int

// How a machine's last visit ended. An unsigned one may have left it warm, so its door is kept.
pub type Standing = unsigned(Door) | unvisited | due(Day)
pub Standing is Json

pub data Machine is Json { name: Text, standing: Standing = :unvisited }

pub type Route { pub readonly machines: Map<MachineId, Machine>, pub readonly chosen: MachineId }
  claim @machines.has(@chosen)

pub Route is Json

pub fn Route.of_sample() -> Route {
  var machines = Map<MachineId, Machine>()
  machines[0] = Machine { name: "Sample machine" }
  Route { machines, chosen: 0 }
}

pub fn Route.here(self) -> read Machine { @machines[@chosen] }

pub fn Route.set_standing(edit self, standing: Standing) {
  claim @chosen == old @chosen and @here().standing == standing

  @machines[@chosen].standing = standing
}
