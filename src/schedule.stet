// The order of the work. Each machine is stripped once and rebuilt once, and parts wait on a tray
// in between. A machine is rebuilt right after it's stripped, unless the plan trades parts in a
// circle. Then a machine lies open while others are stripped or rebuilt.
import ./opening { Opening, openings }
import ./workshop { Workshop, tray }

pub type Step = strip(Opening) | rebuild(Opening)

pub fn Step.machine(self) -> Str {
  match self {
    :strip(work) | :rebuild(work) => work.machine
  }
}

type Progress = waiting_for_donors | stripped

type Scheduler {
  openings: Map<Text, Opening>,
  progress: Map<Text, Progress> = Map(),  // for the machines that have been visited
  steps: List<Step> = [],
}

pub fn schedule(shop: Workshop) -> List<Step> {
  all = openings(shop)
  var scheduler = Scheduler { openings: Map.of(all, one => (one.machine, one)) }

  // Starting from the machines that give to no other puts each donor just before the first machine
  // that it helps, so that fewer parts pile up on the tray. Ticking down the sheet doesn't change
  // which of the rest those are, so they keep their order.
  givers = Set.of(all.flat_map(one => shop.donors_of(one.machine)))
  for one in all {
    if not givers.has(one.machine) { scheduler.visit(shop, one.machine) }
  }

  // Any that are left trade in a circle, or lead to one.
  for one in all.sorted_by(one => shop.donors_of(one.machine).is_empty()) {
    scheduler.visit(shop, one.machine)
  }

  scheduler.steps
}

pub fn closing_order(shop: Workshop) -> List<Opening> {
  schedule(shop).filter_map(step => if step is :rebuild(work) { some(work) } else { none })
}

// Says whether the machine needs no donor. A part in Tray counts as a donor's, so that ticking that
// donor off doesn't change the answer, and with it the order.
fn needs_no_donor(shop: Workshop, machine: Str) -> Bool {
  shop.incoming(machine).all(id => shop.place(id, :today) is :bin(name) and name != tray)
}

// Adds the steps that get this machine's parts onto the tray, and on a first visit, that finish it.
fn Scheduler.visit(edit self, shop: Workshop, machine: Str) {
  work = @openings.get(machine) else panic("a machine that gives a part is opened")
  if @progress.has(machine) { return @strip(work) }

  @progress[machine] = :waiting_for_donors

  // A donor with donors of its own may take long to get to, so the others come after it.
  for donor in shop.donors_of(machine).sorted_by(donor => needs_no_donor(shop, donor)) {
    @visit(shop, donor)
  }

  @strip(work)
  @steps.push(:rebuild(work))
}

fn Scheduler.strip(edit self, work: Opening) {
  if @progress.get(work.machine) is some(:stripped) { return }
  @progress[work.machine] = :stripped
  @steps.push(:strip(work))
}

pub fn most_open_at_once(steps: [Step]) -> Int {
  var open = 0, most = 0
  for step in steps {
    open += if step is :strip(_) { 1 } else { -1 }
    most = max(most, open)
  }

  most
}
