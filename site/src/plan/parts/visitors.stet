// A singer who's added and then removed leaves the usual chart as it was.
part of plan

// The last singer to be added, with the usual seating from before they came. It also has the choir
// and the seating as they then became, so that any later change to either shows.
pub data Visit { id: Int, before: Seating, choir: Choir, usual: Seating }

// What to keep once singers have been added to `before`. It's none unless just one was, and there
// was a usual chart to go back to.
fn Plan.visit_since(self, before: Plan) -> Visit? {
  [visitor] = @choir.singers[before.choir.singers.size..] else return none
  if before.usual_chart() is none { return none }
  Visit { id: visitor.id, before: before.usual, choir: with_everyone(@choir), usual: @usual }
}

// The usual seating from before this singer was added, unless anything has changed since.
fn Plan.usual_before(self, id: Int) -> Seating? {
  visit = try @visit
  if visit.id != id or visit.choir != with_everyone(@choir) or visit.usual != @usual { return none }
  visit.before
}

// `later` is the plan after any absences, telling and moves for the day, whose claims say that they
// leave these three things alone.
pub proof fn a_visitor_leaves_no_trace(before: Plan, visitor: Singer, reach: Reach, later: Plan) {
  claim if before.usual_chart() is not none
      and (with_visitor(before, visitor, reach) returns added)
      and added.choir.singers.size > before.choir.singers.size
      and identical(later.visit, added.visit)
      and identical(later.usual, added.usual)
      and with_everyone(later.choir) == with_everyone(added.choir)
      and without(later, added.choir.singers[before.choir.singers.size].id) returns last {
    identical(last.usual, before.usual)
  }
}

fn with_visitor(take plan: Plan, visitor: Singer, reach: Reach) -> Plan {
  plan.add([visitor], reach) catch _ {}
  plan
}

fn without(take plan: Plan, id: Int) -> Plan {
  plan.remove(id)
  plan
}
