// Each machine is given as the stocks that fit each of its needs, and the stock of each part that
// it offers. A machine has one cover, of 10 minutes, and moving a part takes 1 more at each end.
fn problem_of(machines: [(List<List<Int>>, List<Int>)]) -> Problem {
  var problem = Problem { stocks: List.filled(3, List<OfferId>()) }
  for at, (needs, offers) in machines {
    problem.machines.push(Machine {})
    problem.cover_minutes.push(10)
    machine = MachineId.at(problem.machines, at)
    cost = Cost { covers: [CoverId.at(problem.cover_minutes, at)], own_minutes: 1 }
    for stocks in needs {
      problem.needs.push(Need {
        machine,
        stocks: stocks.map(n => StockId.at(problem.stocks, n)),
        cost,
      })

      problem.machines[at].needs.push(NeedId.at(problem.needs, problem.needs.size - 1))
    }

    for stock in offers {
      problem.offers.push(Offer { donor: machine, cost })
      offer = OfferId.at(problem.offers, problem.offers.size - 1)
      problem.machines[at].offers.push(offer)
      problem.stocks[stock].push(offer)
    }
  }

  problem
}

fn mending(problem: Problem, machines: [Int]) -> Matching {
  var matching = Matching.new(problem)
  for at in machines {
    matching.try_to_mend(problem, MachineId.at(problem.machines, at))
  }

  matching
}

test "a donor that's open already is preferred, and its cover is charged once" {
  problem = problem_of([([[0], [1]], []), ([], [1]), ([], [0, 1])])
  expect mending(problem, [0]).minutes == 12 + 12
}

test "a machine gives up a part if it can use another design" {
  problem = problem_of([([[0, 1]], []), ([[0]], []), ([], [0, 1])])
  expect mending(problem, [0, 1]).mended_count == 2
}

test "a donor is mended only if those that it helped can get other parts" {
  scarce = problem_of([([[0]], []), ([[1]], [0]), ([], [1])])
  expect mending(scarce, [0, 1]) == mending(scarce, [0])
  expect mending(problem_of([([[0]], []), ([[1]], [0]), ([], [0, 1])]), [0, 1]).mended_count == 2
}

test "releasing a donor drops those that it helped, until that's rolled back" {
  problem = problem_of([([[0]], []), ([[1]], []), ([], [0, 1])])
  var matching = mending(problem, [0, 1])
  matching.keep()
  before = matching
  expect matching.release(problem, MachineId.at(problem.machines, 2)).size == 2
  expect matching.mended_count == 0 and matching.minutes == 0
  matching.roll_back(problem)
  expect matching == before
}
