// A workshop as it's saved: an outline of models, machines and bins, with each part listed under
// whatever holds it today. It's read back through Workshop's own methods, so that a file which was
// edited by hand has to meet the same rules.
part to_record, from_record, older_files, record_entries

import json { Json }
import ./catalog { Design }
import ./layout { Holder, PartId, Place, Spot }
import ./model { Minutes, Model, Slot }
import ./names { kind_named }
import ./refusal { Refusal }
import ./workshop { Condition, Part, Workshop, bin_for, is_built_in, scrap, spares, tray }

pub data Record { models: List<ModelRecord>, machines: List<MachineRecord>, bins: List<BinRecord> }
pub data ModelRecord { name: Text, slots: List<SlotRecord> }

pub data SlotRecord {
  kind: Text,
  minutes: Minutes,
  under: List<Text> = [],
  also_fits: List<Text> = [],
}

pub data MachineRecord { tag: Text, model: Text, parts: List<PartRecord> }
pub data BinRecord { name: Text, parts: List<PartRecord> }

pub data PartRecord {
  kind: Text,
  model: Text,
  condition: Condition,
  move_to: Holder? = none,
  why: Reason? = none,  // Older files don't say.
}

// A move is the technician's own, or else it only makes way for another part.
pub type Reason = chosen | pushed

pub Record is Json { is_saved = true }

pub fn encode(shop: Workshop) -> Text { json.pretty(json.encode(Record.of(shop))) + "\n" }

pub fn decode(contents: [u8]) -> Workshop {
  var saved = json.decode_saved<Record>(contents)
  saved.repair()
  saved.to_workshop()
}
