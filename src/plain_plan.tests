// Compares the plan with a slow model, which only remembers the moves that were asked for and works
// out the rest afresh. A part is known by where it is today, since ids aren't saved.
import random
import ./helpers { cart, part_in, slot_of }
import ./interface/app { App }
import ./interface/cart_actions
import ./interface/plan_actions
import ./interface/rename_actions
import ./layout { PartId, Place }
import ./record
import ./suggestion
import ./workshop { Condition, Workshop }

// From where a part is today to where it was sent.
type Wishes = Map<Place, Place>

// Returns the part that was sent to this slot.
fn sent_to(wishes: Wishes, place: Place) -> Place? {
  if place is :bin(_) { return none }
  wishes.keys().first_where(from => wishes.get(from) == place)
}

fn send(edit wishes: Wishes, from: Place, to: Place) {
  if sent_to(wishes, to) is some(loser) { _ = wishes.swap_remove(loser) }
  if to == from { _ = wishes.swap_remove(from) } else { wishes[from] = to }
}

fn cancel(edit wishes: Wishes, from: Place) {
  _ = wishes.swap_remove(from)
  if sent_to(wishes, from) is some(next) { cancel(edit wishes, next) }
}

fn destination(wishes: Wishes, from: Place, condition: Condition) -> Place {
  if wishes.get(from) is some(to) { return to }
  if sent_to(wishes, from) is none { return from }
  :bin(if condition is :good { "Spares" } else { "Scrap" })
}

// Five machines and a shelf, with a screen in each.
fn screens_to_trade() -> Workshop {
  var shop = cart(["a1 screen", "a2", "a3 board", "a4 screen board", "a5 board"])
  shop.add_bin("Shelf")
  _ = shop.add_part(shop.part(part_in(shop, "a2", "screen")), :bin("Shelf"))
  shop
}

fn screens(shop: Workshop) -> List<PartId> {
  shop.parts.keys().filter(id => shop.part(id).design.kind == "screen")
}

// Does one thing to both the program and the model.
fn take_step(edit state: App, edit wishes: Wishes, edit rng: random.Rng) {
  shop = copy state.shop
  id = rng.choice(screens(shop)) else return
  from = shop.place(id, :today)
  match rng.below(20) {
    0 => {
      cart_actions.remove(edit state, :part(id, :today))
      _ = wishes.swap_remove(from)
    }
    1..=3 => {
      plan_actions.cancel_move(edit state, id)
      cancel(edit wishes, from)
    }
    4 => {
      moves = suggestion.suggest(shop, ["a1"])
      plan_actions.accept(edit state, moves)
      for move in moves {
        send(edit wishes, shop.place(move.part, :today), :slot(move.to))
      }
    }
    5 => state = App.new(record.decode(record.encode(shop)))
    6 => rename_actions.rename(edit state, :model, "C", "C")
    7 => {
      tag = shop.machines.keys()[rng.below(shop.machines.size)]
      plan_actions.give_up(edit state, tag)
      if sent_to(wishes, slot_of(tag, "screen")) is some(donated) { cancel(edit wishes, donated) }
    }
    8..=10 => cart_actions.toggle_condition(edit state, id)
    else => {
      places = shop.machines.keys().map(tag => slot_of(tag, "screen"))
        + shop.bins.keys().map(name => Place.bin(name))
      to = places[rng.below(places.size)]
      plan_actions.move(edit state, id, to)
      send(edit wishes, from, to)
    }
  }
}

test "the plan has the moves that I asked for, and only pushes out what's in their way" (
  seed: Size,
) {
  var state = App.new(screens_to_trade()), wishes = Wishes(), rng = random.new(u64(seed))
  for _ in 0..30 {
    (earlier, revision) = (copy wishes, state.revision)
    take_step(edit state, edit wishes, edit rng)
    if state.revision > revision and rng.below(4) == 0 {
      state.undo()
      if rng.below(2) == 0 { state.redo() } else { wishes = earlier }
    }

    for id, part in state.shop.parts {
      from = state.shop.place(id, :today)
      wanted = destination(wishes, from, part.condition)
      expect (from, state.shop.place(id, :planned)) == (from, wanted)
    }
  }
}
