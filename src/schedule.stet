// The order of the work. Each machine is stripped once and rebuilt once, and parts wait on a tray
// in between. A machine is rebuilt right after it's stripped, unless the plan trades parts in a
// circle. Then a machine lies open while others are stripped or rebuilt.
import ./opening { Opening, openings }
import ./workshop { Workshop }

pub type Step = strip(Opening) | rebuild(Opening)

pub fn Step.machine(self) -> Str {
  match self {
    :strip(work) | :rebuild(work) => work.machine
  }
}

type Progress = waiting_for_donors | stripped

type Scheduler {
  openings: Map<Text, Opening>,
  progress: Map<Text, Progress> = Map(),  // for the machines that have been visited
  steps: List<Step> = [],
}

pub fn schedule(shop: Workshop) -> List<Step> {
  all = openings(shop)
  var scheduler = Scheduler { openings: Map.of(all, one => (one.machine, one)) }

  // Starting from the machines that receive parts puts each donor just before the first machine
  // that it helps, so that fewer parts pile up on the tray.
  for one in all.sorted_by(one => donors(shop, one).is_empty()) {
    scheduler.visit(shop, one.machine)
  }

  scheduler.steps
}

// Returns the other machines that this one gets parts from.
fn donors(shop: Workshop, work: Opening) -> List<Text> {
  work.handlings.filter_map(handling => {
    :slot(source) = shop.place(try handling.goes_in, :today) else return none
    if source.machine == work.machine { none } else { some(source.machine) }
  })
}

// Adds the steps that get this machine's parts onto the tray, and on a first visit, that finish it.
fn Scheduler.visit(edit self, shop: Workshop, machine: Str) {
  work = @openings.get(machine) else panic("a machine that gives a part is opened")
  if @progress.has(machine) { return @strip(work) }

  @progress[machine] = :waiting_for_donors
  for donor in donors(shop, work) { @visit(shop, donor) }
  @strip(work)
  @steps.push(:rebuild(work))
}

fn Scheduler.strip(edit self, work: Opening) {
  if @progress.get(work.machine) is some(:stripped) { return }
  @progress[work.machine] = :stripped
  @steps.push(:strip(work))
}

pub fn most_open_at_once(steps: [Step]) -> Int {
  var open = 0, most = 0
  for step in steps {
    open += if step is :strip(_) { 1 } else { -1 }
    most = max(most, open)
  }

  most
}
