// The state of the interface. There are no ports here.
import ../layout { Holder }
import ../opening { plan_minutes }
import ../refusal { Refusal }
import ../sheet
import ../workshop { Workshop }
import ./dialog { Choice, Dialog, Menu, Purpose, Question }
import ./outline { Row }
import ./selection { Origin, Selection }

// Each step keeps a whole workshop in memory.
const max_undo_steps = 100

// These take a pass over every machine, so they're worked out once for each change.
pub data Totals { whole_today: Size, whole_planned: Size, moves: Size, minutes: Int }

pub fn Totals.of(shop: Workshop) -> Totals {
  claim result.whole_today == shop.machines.keys().count(tag => shop.works(tag, shop.today))
  claim result.whole_planned == shop.machines.keys().count(tag => shop.works(tag, shop.planned))
  claim result.minutes == plan_minutes(shop)

  Totals {
    whole_today: shop.count_whole(:today),
    whole_planned: shop.count_whole(:planned),
    moves: shop.moving_parts().size,
    minutes: plan_minutes(shop),
  }
}

// The result of the last key.
pub type Notice = done(Text) | refused(Text)

pub table Screen | key: Char | title: Str {
  cart           | '1'       | "Cart"
  models         | '2'       | "Models"
  bench          | '3'       | "Bench"
}

// A version to go back or forward to, and how the later of the two came from the earlier.
data Step { shop: Frozen<Workshop>, origin: Origin }

// Asks for donors for these machines. With none to suggest, the screen says `otherwise`.
pub data Search { machines: List<Text>, otherwise: Text }

pub type App {
  pub readonly shop: Frozen<Workshop>,
  pub readonly totals: Totals,
  pub readonly sheet: Frozen<List<Text>>,
  pub readonly revision: Int = 0,  // goes up whenever `shop` changes
  past: List<Step> = [],
  undone: List<Step> = [],
  pub dialog: Dialog? = none,
  pub notice: Notice? = none,
  pub save_warning: Text? = none,     // stays until a save succeeds
  pub wants_printing: Bool = false,   // for main, which has the files
  pub wanted_search: Search? = none,  // used only by search_actions
  pub screen: Screen,
  pub selection: Selection = Selection {},
}
  // The totals and the instructions on the screen are never out of date.
  claim @totals == Totals.of(@shop)
  claim @sheet == sheet.lines(@shop)
  // Saving goes by the revision, so no change may leave that as it was.
  claim every method {
    @revision > old @revision or (@revision == old @revision and identical(@shop, old @shop))
  }

pub fn App.new(take shop: Workshop) -> App {
  totals = Totals.of(shop)
  screen: Screen = if shop.catalog.models.is_empty() { :models } else { :cart }
  lines = Frozen.of(sheet.lines(shop))
  App { shop: Frozen.of(shop), totals, sheet: lines, screen }
}

// Makes the whole change as one step that can be undone, or else none of it, and says which.
pub fn App.change(
  edit self,
  done: Str,
  make: fn(edit Workshop) fails Refusal,
  origin: Origin = :edited,
) -> Bool {
  claim result or identical(@shop, old @shop)

  var changed: Workshop = @shop
  make(edit changed) catch refusal {
    @notice = :refused("{refusal}")
    return false
  }

  @adopt(changed, origin)
  @notice = :done(done)
  true
}

// Shows the workshop that someone else has saved. The technician's own is one undo away.
pub fn App.give_way_to(edit self, take theirs: Workshop) {
  @adopt(theirs, :replaced)
  @dialog = :changed_elsewhere
  @notice = none
  @save_warning = "Not saved: this is someone else's version. u brings back yours."
}

fn App.adopt(edit self, take shop: Workshop, origin: Origin) {
  if @past.size == max_undo_steps { _ = @past.remove(0) }
  @past.push(Step { shop: @shop, origin })
  @undone.clear()
  @set_shop(Frozen.of(shop), origin)
}

pub fn App.undo(edit self) {
  earlier = @past.pop() else return @refuse("There's nothing to undo.")
  @undone.push(Step { ..earlier, shop: @shop })
  @set_shop(earlier.shop, earlier.origin)
  @notice = :done("Undone. U redoes it.")
}

pub fn App.redo(edit self) {
  later = @undone.pop() else return @refuse("There's nothing to redo.")
  @past.push(Step { ..later, shop: @shop })
  @set_shop(later.shop, later.origin)
  @notice = :done("Redone.")
}

pub fn App.refuse(edit self, reason: Str) { @notice = :refused(reason) }

fn App.set_shop(edit self, take shop: Frozen<Workshop>, origin: Origin) {
  @selection.follow(@shop, shop, origin)
  @totals = Totals.of(shop)
  @sheet = Frozen.of(sheet.lines(shop))
  @shop = shop
  @revision += 1
}

pub fn App.ask(edit self, title: Str, purpose: Purpose) {
  @dialog = :question(Question { title, purpose })
}

// With nothing to choose from, this says `otherwise`.
pub fn App.offer(edit self, title: Str, take choices: List<Choice>, otherwise: Str) {
  if choices.is_empty() { return @refuse(otherwise) }
  @dialog = :menu(Menu { title, choices: Frozen.of(choices) })
}

pub fn App.cart_rows(self) -> List<Row> { outline.rows(@shop, @selection.unfolded) }

// Unfolds or folds a machine or a bin, and selects it.
pub fn App.go_to(edit self, holder: Holder, is_unfolded: Bool) {
  @selection.set_unfolded(holder, is_unfolded)
  @selection.cart_row = @cart_rows().find(:heading(holder)) else panic("every holder has a heading")
}
