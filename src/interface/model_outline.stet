// The models as an outline, which is always unfolded.
import ../catalog { Design }
import ../workshop { Workshop }

pub type Row = model(Text) | slot(Design)

pub fn rows(shop: Workshop) -> List<Row> {
  shop.catalog.models.keys().flat_map(name => {
    [Row.model(name)]
      + shop.catalog.slots(name).map(slot => Row.slot(Design { model: name, kind: slot.kind }))
  })
}
