// What the technician does to record the cart as it is today.
import ./app { App }
import ./layout { PartId }
import ./outline { Row }
import ./workshop { Condition }

pub fn toggle_condition(edit state: App, id: PartId) {
  part = copy state.shop.part(id)
  condition: Condition = if part.condition is :good { :bad } else { :good }
  _ = state.change("The {part.design.kind} is {condition.name}.", (edit shop) => {
    shop.set_condition(id, condition)
  })
}

pub fn remove(edit state: App, row: Row) {
  done = "Removed from the record. u brings it back."
  _ = state.change(done, (edit shop) => match row {
    :heading(:machine(tag)) => shop.remove_machine(tag)
    :heading(:bin(name)) => shop.remove_bin(name)
    :part(id, _) => shop.remove_part(id)
    :gap(_) => {}
  })
}
