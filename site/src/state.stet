// The plan that's open, which is saved in the browser, and all that's worked out from it.
import storage
import ./plan/plan { Plan, read_plan }
import ./plan/sample { sample_choir }
import ./rules/chart { Chart }

live store = storage.slot("plan", Plan {}, from_text: read_plan)

pub live plan = @store.found else Plan.of(sample_choir())
pub live chart: Chart? = @plan.chart()

pub fn try_again() {
  var next = copy @plan
  next.try_again(Random.below(1_000_000))
  @store.set(next)
}
