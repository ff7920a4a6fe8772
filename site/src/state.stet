// The trip that's being planned, which is kept in the browser.
import storage
import ./rules/budget { budget_for }
import ./rules/sample { sample_trip }

live saved = storage.slot("trip", sample_trip())

pub live trip = @saved.value
pub live budget = budget_for(@trip)
