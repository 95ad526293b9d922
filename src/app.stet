// The state of the interface. There are no ports here.
import ./layout { Holder }
import ./opening { plan_minutes }
import ./outline { Row }
import ./workshop { Workshop }

// These take a pass over every machine, so they're worked out once for each change.
pub data Totals { whole_today: Size, whole_planned: Size, moves: Size, minutes: Int }

pub fn Totals.of(shop: Workshop) -> Totals {
  Totals {
    whole_today: shop.count_whole(:today),
    whole_planned: shop.count_whole(:planned),
    moves: shop.moving_parts().size,
    minutes: plan_minutes(shop),
  }
}

pub type App {
  pub readonly shop: Frozen<Workshop>,
  pub readonly totals: Totals,
  pub unfolded: Set<Holder> = Set(),
  pub cart_row: Size = 0,
}

pub fn App.new(take shop: Workshop) -> App {
  totals = Totals.of(shop)
  App { shop: Frozen.of(shop), totals }
}

pub fn App.cart_rows(self) -> List<Row> { outline.rows(@shop, @unfolded) }

// Unfolds or folds a machine or a bin, and selects it.
pub fn App.go_to(edit self, holder: Holder, is_unfolded: Bool) {
  if is_unfolded { _ = @unfolded.add(holder) } else { _ = @unfolded.swap_remove(holder) }
  @cart_row = @cart_rows().find(:heading(holder)) else panic("every holder has a heading")
}
