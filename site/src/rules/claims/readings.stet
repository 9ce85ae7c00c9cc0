// The amounts attributed to wells add up to the measured totals. This also rests on the claims
// under Run, and on those of Allocation and Desk.pass_hour.
part of run

// The hour has been added to the end of the record.
spec fn Run.has_recorded_hour(self, before: Run) -> Bool {
  @history.last() is some(last) and @history == before.history + [last] and last.is_true_to(before)
}

// Whether this is a true record of that hour, in the field and at the desk.
spec fn Hour.is_true_to(self, before: Run) -> Bool {
  @truth == before.field.potentials(before.hour())
    and @limits == before.field.limits(before.hour())
    and @believed == before.desk.potentials()
    and @suspected == before.desk.estimates.map(it => it.suspected)
    and @valves == before.desk.manifold.valves
    and @in_tank == before.desk.manifold.test
    and @measured == fluids.combined_flow(fluids.streams(@truth, @valves))
    and @sold == plant.saleable_oil(@measured, @limits)
}
