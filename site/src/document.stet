// The plan that's being edited, and the day that follows from it.
import storage
import ./rules/day { Day }
import ./rules/overlaps
import ./rules/sample

live saved = storage.slot("plan", sample.shopping_center())

pub live plan = @saved.value
pub live today = Day(@plan.items, @plan.open)
pub live rival_overlaps = overlaps.of_rivals(@today, @plan)
