// A run in the form that's saved. The field's number decides everything but the engineer's orders,
// so those are all that has to be kept.
import json { Json }
import ./calendar { run_hours }
import ./field { FieldNumber }
import ./run { Order, Run }

pub type RunHour = Int where 0 <= it <= run_hours

pub data Entry { hour: RunHour, order: Order }
pub Entry is Json

pub data Journal { field: FieldNumber, entries: List<Entry> = [], hour: RunHour = 0 }
pub Journal is Json

pub fn Journal.replay(self) -> Run {
  var replayed = Run(@field)
  for entry in @entries {
    while replayed.hour() < entry.hour { replayed.pass_hour() }
    replayed.obey(entry.order)
  }

  while replayed.hour() < @hour { replayed.pass_hour() }
  replayed
}

// Whether this is on the same field, and begins with all of the earlier one's orders.
pub fn Journal.keeps_orders_of(self, earlier: Journal) -> Bool {
  @field == earlier.field
    and @entries.size >= earlier.entries.size
    and @entries[..earlier.entries.size] == earlier.entries
}

// Whether nothing has happened since the earlier one but that hours have passed.
pub fn Journal.has_only_run_on_from(self, earlier: Journal) -> Bool {
  @field == earlier.field and @entries == earlier.entries and @hour > earlier.hour
}
