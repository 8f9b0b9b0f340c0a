// A server room over one eight-hour shift. Jobs queue for two servers, which break and are
// repaired. The queue has no upper limit, so there are endlessly many states.

import state_chances { Bounds, Model, Transition }

data Room { jobs: Int, servers_up: Int }

// Rates are per hour. A rate of zero is the same as no transition.
fn transitions(room: Room) -> List<Transition<Room>> {
  Room { jobs, servers_up } = room
  repair_rate = if servers_up < 2 { 2.0 } else { 0.0 }
  [
    Transition { to: Room { jobs: jobs + 1, servers_up }, rate: 30.0 },
    Transition { to: Room { jobs: jobs - 1, servers_up }, rate: 20.0 * F64(min(jobs, servers_up)) },
    Transition { to: Room { jobs, servers_up: servers_up - 1 }, rate: 0.05 * F64(servers_up) },
    Transition { to: Room { jobs, servers_up: servers_up + 1 }, rate: repair_rate },
  ]
}

fn is_in_trouble(room: Room) -> Bool { room.jobs > 25 or room.servers_up == 0 }

fn percent(chance: Bounds) -> Text { "{(100.0 * chance.low).to_fixed(3)}%".pad_start(12) }

fn main() {
  var model = Model.new(Room { jobs: 0, servers_up: 2 }, transitions)
  hours = [1.0, 2.0, 4.0, 8.0]
  snapshots = model.at(hours)
  arrivals = model.first_arrival(hours, is_in_trouble)

  Console.print("Trouble is more than 25 jobs, or both servers down.")
  Console.print("hour  in trouble  has had it")
  for at, snapshot in snapshots {
    hour = "{snapshot.time}".pad_start(4)
    Console.print("{hour}{percent(snapshot.chance(is_in_trouble))}{percent(arrivals[at].chance)}")
  }

  shift = snapshots[3]
  minutes = 60.0 * shift.time_in(is_in_trouble).low
  cost = shift.reward(room => 1.5 * F64(room.jobs)).counted
  Console.print("Expected time in trouble: {minutes.to_fixed(2)} minutes")
  Console.print("Expected cost, at $1.50 an hour for each job: ${cost.to_fixed(2)}")
  Console.print("States explored: {shift.explored_count}")
  Console.print("Probability left out: {shift.remainder.to_fixed(12)}")
}
