// Looks for the matching that mends the most machines, and then takes the least time. Sharing
// covers makes that at least as hard as set cover, so this starts from a greedy answer and improves
// it by annealing. The seed is fixed, so the same cart always gets the same answer.
import random
import ./matching { MachineId, Matching, OfferId, Problem }

// A round's time grows with the cart, so a large cart gets fewer. That keeps the wait to about a
// second for models of six parts. More parts, faults and shared designs make it longer.
const rounds_per_machine = 1000
const max_rounds_times_machines = 20_000_000

// How many minutes worse a round may leave things at first. That falls to none by the last round.
const starting_slack = 12

// Returns the offer for each need that's met. Only machines in `wanted` are mended.
pub fn best_suppliers(
  problem: Problem,
  wanted: [MachineId],
) -> SideTable<matching.NeedId, OfferId?> {
  var current = Matching.new(problem), rng = random.new(1)
  for machine in wanted.sorted_by(machine => problem.machines[machine].needs.size) {
    current.try_to_mend(problem, machine)
  }

  current.keep()

  // Mending others only makes parts scarcer, so if no machine can be mended alone, none ever can.
  if current.mended_count == 0 { return current.supplier }

  var best = copy current
  is_wanted = Set.of(wanted)
  count = problem.machines.size
  rounds = min(rounds_per_machine * count, max_rounds_times_machines / count)
  for round in 0..rounds {
    (mended, minutes) = (current.mended_count, current.minutes)
    shake(edit current, problem, wanted, is_wanted, edit rng)
    slack = rng.below(1 + starting_slack * (rounds - round) / rounds)
    if is_better(current, mended, minutes + slack + 1) {
      current.keep()
    } else {
      current.roll_back(problem)
    }

    if is_better(current, best.mended_count, best.minutes) { best = copy current }
  }

  // On a large cart, the rounds may not have got to every machine that has become possible.
  for machine in wanted { best.try_to_mend(problem, machine) }
  best.supplier
}

fn is_better(found: Matching, mended: Int, minutes: Int) -> Bool {
  found.mended_count > mended or (found.mended_count == mended and found.minutes < minutes)
}

// Releases a few machines, and then tries to mend them and those that they helped, in a random
// order. A favorite donor gets past the cost of opening it, which no single part would be worth.
fn shake(
  edit current: Matching,
  problem: Problem,
  wanted: [MachineId],
  is_wanted: Set<MachineId>,
  edit rng: random.Rng,
) {
  var picked: List<MachineId> = [wanted[rng.below(wanted.size)]]
  for _ in 0..rng.below(4) { picked.push(any_machine(problem, edit rng)) }

  var retry = picked.filter(machine => is_wanted.has(machine))
  for machine in picked {
    for dropped in current.release(problem, machine) { retry.push_unique(dropped) }
  }

  rng.shuffle(edit retry)
  for machine in retry {
    current.try_to_mend(problem, machine, () => {
      if rng.below(3) == 0 { some(any_machine(problem, edit rng)) } else { none }
    })
  }
}

fn any_machine(problem: Problem, edit rng: random.Rng) -> MachineId {
  MachineId.at(problem.machines, rng.below(problem.machines.size))
}
