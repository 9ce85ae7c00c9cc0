// Auto and the queue keep the valves within the limits, by the estimates. That the advice itself is
// within them is claimed by Desk.advice and Plan, and what may be suggested by Desk.prospects.
part of run

// On Auto, the free valves are as advised, so all are within the limits if the held ones are.
spec fn Run.has_followed_advice(self) -> Bool {
  not @has_auto_valves
    or @desk.has_free_valves_as_advised() and (@desk.valves_fit() or not @desk.held_valves_fit())
}

// Auto and the queue only start a test that has room.
spec fn Run.had_room_for_tests_after_order(self, order: Order, before: Run) -> Bool {
  is_from_auto = order is :auto_tests(_) and before.desk.manifold.test is none
  is_from_queue = not @is_over() and @desk.taken_from(order.leaves_queue(before.desk)) is not none
  if is_from_auto or is_from_queue { @had_room_for_test(before) }
}

spec fn Run.had_room_for_tests_after_hour(self, before: Run) -> Bool {
  is_new = not before.is_over() and @desk.manifold.test?.started == @hour()
  is_from_queue = @desk.taken_from(before.desk.queue) is not none
  if is_new or is_from_queue { @had_room_for_test(before) }
}

// The test that's now in the tank, if any, isn't what makes the held valves break a limit. Either
// they're within the limits, or its valve was locked where it stands.
spec fn Run.had_room_for_test(self, before: Run) -> Bool {
  test = @desk.manifold.test else return true
  @desk.held_valves_fit()
    or @desk.locked.has(test.well) and test.opening == before.desk.manifold.opening(test.well)
}
