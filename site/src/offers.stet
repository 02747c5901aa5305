// Looks for a pin that's making Sunday's list long, whenever the page has nothing else to do.
import worker
import ./plan/offer { Offer, best_offer, candidates }
import ./plan/plan { Plan }
import ./state
import ./work

data Look { plan: Plan, found: Offer? }

var last_look: Look? = none

live has_looked = @last_look?.plan == state.saved

// An offer is only shown with the very plan that it was for.
pub live current: Offer? = if @has_looked { @last_look?.found } else { none }
pub live is_looking = not (work.is_busy or @has_looked or candidates(state.saved).is_empty())

task look {
  run while @is_looking
  restart on state.saved

  plan = copy state.saved
  found = await offer_in_worker(plan)
  @last_look = Look { plan, found }
}

// She didn't ask for this, so it isn't worth a pause if the worker's script can't be loaded.
fn offer_in_worker(plan: Plan) -> Offer? { try await worker.run(() => best_offer(plan)) }

pub fn stop_looking() { @last_look = Look { plan: state.saved, found: none } }
