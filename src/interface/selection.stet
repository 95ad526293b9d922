// Where the technician is in the two outlines. Rows come and go above the selected one, and his
// next key mustn't act on a different one.
import ../layout { Holder, Place }
import ../workshop { Part, Stage, Workshop }
import ./model_outline
import ./outline { Row }

pub data Selection { cart_row: Size = 0, model_row: Size = 0, unfolded: Set<Holder> = Set() }

// How one version of the workshop came from another, which says how their rows match up.
pub type Origin =
  | edited    // Each part has kept its id, and each machine, bin and model its name.
  | renamed   // Each row has kept its position.
  | replaced  // It's from someone else's file, so its ids say nothing.

pub fn Selection.set_unfolded(edit self, holder: Holder, is_unfolded: Bool) {
  if is_unfolded { _ = @unfolded.add(holder) } else { _ = @unfolded.swap_remove(holder) }
}

// Keeps the same things selected and unfolded when one version takes the place of another.
pub fn Selection.follow(edit self, before: Workshop, after: Workshop, origin: Origin) {
  match origin {
    :edited => {
      @follow_cart_row(before, after, (was, now) => was == now)
      @follow_model_row(before, after)
    }
    :replaced => {
      @follow_cart_row(before, after, (was, now) => look_of(was, before) == look_of(now, after))
      @follow_model_row(before, after)
    }
    :renamed => @follow_names(before, after)
  }
}

// Selects the nearest row of the same machine or bin that passes `is_same`. If there's none, the
// row's slot stands in for it, or else whichever row is nearest.
fn Selection.follow_cart_row(
  edit self,
  before: Workshop,
  after: Workshop,
  is_same: fn(Row, Row) -> Bool,
) {
  earlier = outline.rows(before, @unfolded)
  row = earlier.get(@cart_row) else return
  (holder, spot) = (row.holder(before), row.spot(before))
  start = outline.rows(after, @unfolded).find(:heading(holder)) else return
  old_start = earlier.find(:heading(holder)) else panic("every holder has a heading")
  offset = @cart_row - old_start

  nearby = outline.section(after, @unfolded, holder)
  var matches = List<Size>()
  for at, other in nearby {
    if is_same(row, other) { matches.push(at) }
  }

  same_row = matches.min_by(at => (at - offset).abs())
  same_slot = nearby.find_where(other => spot is not none and other.spot(after) == spot)
  @cart_row = start + (same_row else same_slot else min(offset, nearby.size - 1))
}

// All that the screen shows of a row, which leaves out a part's id.
type Look = part(Stage, Part, today: Place, planned: Place) | other(Row)

fn look_of(row: Row, shop: Workshop) -> Look {
  :part(id, stage) = row else return :other(row)
  :part(stage, shop.part(id), shop.place(id, :today), shop.place(id, :planned))
}

fn Selection.follow_model_row(edit self, before: Workshop, after: Workshop) {
  row = model_outline.rows(before).get(@model_row) else return
  if model_outline.rows(after).find(row) is some(at) { @model_row = at }
}

// The two names trade places, since the new one may be that of something that undo can bring back.
fn Selection.follow_names(edit self, before: Workshop, after: Workshop) {
  renamed = outline.holders(after)
  for at, was in outline.holders(before) {
    now = renamed[at]
    if now == was { continue }
    (is_old_unfolded, is_new_unfolded) = (@unfolded.has(was), @unfolded.has(now))
    @set_unfolded(now, is_old_unfolded)
    @set_unfolded(was, is_new_unfolded)
  }
}
