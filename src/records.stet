// What technicians record.
import json { Json }
import ./measures { Moisture }

pub type Label = Text where not it.is_blank() and it.size <= 200

// Whose field a probe advises on, and the moisture below which that field needs water.
pub data Irrigation { farmer: Text, threshold: Moisture }

// A probe with no `irrigation`, such as a reference that's carried from field to field, gives no
// advice.
pub data Probe { name: Label, irrigation: Irrigation? }
pub Probe is Json
