// The queue loses no well, and keeps none waiting that could go. This also rests on the claims on
// `queue` under Desk, and on news.so_far, which tells of each well that's dropped. That a queued
// test has room is in limits.stet.
part of run

// The queue as an order leaves it, before any well goes from there into the tank.
spec fn Order.leaves_queue(self, before: Desk) -> [Well] {
  match self {
    :set_queued(well, true) if before.can_queue(well) => before.queue + [well]
    :set_queued(well, false) | :start_test(well) => before.queue.filter(it => it != well)
    else => before.queue
  }
}

// A well leaves the queue only when the engineer says so, or for the tank. The rest keep their
// order.
spec fn Run.has_kept_queue_after_order(self, order: Order, before: Run) -> Bool {
  queued = order.leaves_queue(before.desk)
  (@is_over() or @desk.queue == queued.filter(it => not @desk.manifold.is_testing(it)))
    and @desk.dropped == before.desk.dropped
}

// A well leaves the queue only for the tank, or because it's too late, and then that's recorded.
spec fn Run.has_kept_queue_after_hour(self, before: Run) -> Bool {
  in_time = before.desk.queue.filter(it => is_in_time(it, @hour()))
  @desk.queue == in_time.filter(it => not @desk.manifold.is_testing(it))
    and @desk.has_listed_late_tests(before.desk)
}

spec fn Run.has_lost_no_queued_well(self, before: Run) -> Bool {
  every well in before.desk.queue {
    @desk.queue.has(well)
      or @desk.manifold.is_testing(well)
      or @desk.dropped.has(Dropped { well, hour: @hour() })
  }
}

// The tank isn't left empty while a queued well could go, unless the order was to move valves. No
// queued test starts too late.
spec fn Run.has_served_queue_after_order(self, order: Order, before: Run) -> Bool {
  (order is :set_valve(_, _) | :apply_advice or @desk.keeps_nobody_waiting())
    and @took_none_too_late(order.leaves_queue(before.desk))
}

spec fn Run.has_served_queue_after_hour(self, before: Run) -> Bool {
  @desk.keeps_nobody_waiting() and @took_none_too_late(before.desk.queue)
}

spec fn Run.took_none_too_late(self, queued: [Well]) -> Bool {
  if @desk.taken_from(queued) is some(well) { is_in_time(well, @hour()) }
}
