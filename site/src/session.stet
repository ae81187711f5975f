// The exercise that's open, which is saved in the browser.
import storage
import ./rules/example
import ./rules/plan { Plan }

live store = storage.slot("exercise", example.lost_walker())

pub live exercise = @store.value
pub live plan = Plan(@exercise)
