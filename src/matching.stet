// Who gets which part, as plain numbers. This keeps the total time up to date as machines are
// mended and dropped, and can take back any run of changes, so that a search can try things
// cheaply.

pub type MachineId = index of Problem.machines
pub type NeedId = index of Problem.needs
pub type OfferId = index of Problem.offers
pub type StockId = index of Problem.stocks
pub type CoverId = index of Problem.cover_minutes

// Each cover is charged once, however many moves need it off.
pub data Cost { covers: List<CoverId> = [], own_minutes: Int = 0 }

// A slot that lacks a good part, and the stocks that fit it. `unmet_cost` is for planned work that
// meeting the need does away with.
pub data Need { machine: MachineId, stocks: List<StockId>, cost: Cost, unmet_cost: Cost = Cost {} }

// A good part. One in a bin has no donor.
pub data Offer { donor: MachineId?, cost: Cost }

// A broken machine. It's either mended or free to give parts, and never both.
pub data Machine { needs: List<NeedId> = [], offers: List<OfferId> = [] }

pub data Problem {
  machines: List<Machine> = [],
  needs: List<Need> = [],
  offers: List<Offer> = [],
  stocks: List<List<OfferId>> = [],  // the offers of one design, with the preferred ones first
  cover_minutes: List<Int> = [],
}

type Change = linked(NeedId) | unlinked(NeedId, OfferId) | flipped(MachineId)

pub type Matching {
  pub readonly supplier: SideTable<NeedId, OfferId?>,
  taker: SideTable<OfferId, NeedId?>,
  is_mended: SideTable<MachineId, Bool>,
  cover_users: SideTable<CoverId, Int>,
  pub readonly mended_count: Int = 0,
  pub readonly minutes: Int = 0,
  journal: List<Change> = [],  // since the last `keep`
}

pub fn Matching.new(problem: Problem) -> Matching {
  var matching = Matching {
    supplier: SideTable<NeedId, OfferId?>.filled(problem.needs, none),
    taker: SideTable<OfferId, NeedId?>.filled(problem.offers, none),
    is_mended: SideTable<MachineId, Bool>.filled(problem.machines, false),
    cover_users: SideTable<CoverId, Int>.filled(problem.cover_minutes, 0),
  }

  for need in problem.needs { matching.charge(problem, need.unmet_cost) }
  matching
}

// Mends the machine if there's any way to while the others stay mended, and else changes nothing.
// Each part comes from wherever adds the least time, unless the donor that `pick_favorite`
// returns for it has one.
pub fn Matching.try_to_mend(
  edit self,
  problem: Problem,
  machine: MachineId,
  pick_favorite: fn() -> MachineId? = no_favorite,
) {
  if @is_mended[machine] { return }
  start = @journal.size
  @flip(machine)

  // It stops being a donor, so those that it helped need other parts.
  var unmet = problem.machines[machine].needs
  for offer in problem.machines[machine].offers {
    need = @taker[offer] else continue
    @unlink(problem, need)
    unmet.push(need)
  }

  for need in unmet {
    var searched = List<StockId>()
    if not @supply(problem, need, pick_favorite(), edit searched) {
      return @roll_back_to(problem, start)
    }
  }
}

pub fn no_favorite() -> MachineId? { none }

// Takes the machine out of the matching, and returns those that are no longer mended as a result:
// itself, or the ones that it gave parts to.
pub fn Matching.release(edit self, problem: Problem, machine: MachineId) -> List<MachineId> {
  var dropped = List<MachineId>()
  if @is_mended[machine] { dropped.push(machine) }
  for offer in problem.machines[machine].offers {
    if @taker[offer] is some(need) { dropped.push_unique(problem.needs[need].machine) }
  }

  for other in dropped {
    for need in problem.machines[other].needs { @unlink(problem, need) }
    @flip(other)
  }

  dropped
}

pub fn Matching.keep(edit self) { @journal.clear() }

// Takes back every change since the last `keep`.
pub fn Matching.roll_back(edit self, problem: Problem) { @roll_back_to(problem, 0) }

// If every part that fits is taken, this looks for a taker that can switch to another design, as in
// an augmenting path. `searched` holds the stocks that are known to have nothing free.
fn Matching.supply(
  edit self,
  problem: Problem,
  need: NeedId,
  favorite: MachineId?,
  edit searched: List<StockId>,
) -> Bool {
  stocks = problem.needs[need].stocks.filter(stock => not searched.has(stock))
  if @cheapest_free(problem, stocks, favorite) is some(offer) {
    @link(problem, need, offer)
    return true
  }

  searched.extend(stocks)
  for stock in stocks {
    for offer in problem.stocks[stock] {
      rival = @taker[offer] else continue
      if problem.needs[rival].stocks.all(other => searched.has(other)) { continue }
      start = @journal.size
      @unlink(problem, rival)
      @link(problem, need, offer)
      if @supply(problem, rival, favorite, edit searched) { return true }
      @roll_back_to(problem, start)
    }
  }

  false
}

fn Matching.cheapest_free(
  self,
  problem: Problem,
  stocks: [StockId],
  favorite: MachineId?,
) -> OfferId? {
  var best: OfferId? = none, least = Int.max_value()
  for stock in stocks {
    for id in problem.stocks[stock] {
      if @taker[id] is not none { continue }
      offer = problem.offers[id]
      if offer.donor is some(donor) {
        if @is_mended[donor] { continue }
        if favorite == donor { return id }
      }

      minutes = offer.cost.own_minutes + offer.cost.covers.sum(cover => {
        if @cover_users[cover] == 0 { problem.cover_minutes[cover] } else { 0 }
      })

      if minutes < least { (best, least) = (id, minutes) }
    }
  }

  best
}

fn Matching.link(edit self, problem: Problem, need: NeedId, offer: OfferId) {
  @supplier[need] = offer
  @taker[offer] = need
  @refund(problem, problem.needs[need].unmet_cost)
  @charge(problem, problem.needs[need].cost)
  @charge(problem, problem.offers[offer].cost)
  @journal.push(:linked(need))
}

fn Matching.unlink(edit self, problem: Problem, need: NeedId) {
  offer = @supplier[need].take() else panic("only a need that's met is unlinked")
  @taker[offer] = none
  @charge(problem, problem.needs[need].unmet_cost)
  @refund(problem, problem.needs[need].cost)
  @refund(problem, problem.offers[offer].cost)
  @journal.push(:unlinked(need, offer))
}

fn Matching.flip(edit self, machine: MachineId) {
  @is_mended[machine] = not @is_mended[machine]
  @mended_count += if @is_mended[machine] { 1 } else { -1 }
  @journal.push(:flipped(machine))
}

fn Matching.charge(edit self, problem: Problem, cost: Cost) {
  @minutes += cost.own_minutes
  for cover in cost.covers {
    if @cover_users[cover] == 0 { @minutes += problem.cover_minutes[cover] }
    @cover_users[cover] += 1
  }
}

fn Matching.refund(edit self, problem: Problem, cost: Cost) {
  @minutes -= cost.own_minutes
  for cover in cost.covers {
    @cover_users[cover] -= 1
    if @cover_users[cover] == 0 { @minutes -= problem.cover_minutes[cover] }
  }
}

fn Matching.roll_back_to(edit self, problem: Problem, start: Size) {
  for change in reverse @journal.split_off(start) {
    match change {
      :linked(need) => @unlink(problem, need)
      :unlinked(need, offer) => @link(problem, need, offer)
      :flipped(machine) => @flip(machine)
    }
  }

  // Taking a change back is journaled like any other.
  @journal.truncate(start)
}
