// When an overload warning is recorded. Its fluids and figures are claimed by `warnings_of`, and
// that it's in the news by news.so_far.
part of run

// The engineer is warned of any test but one that they start directly.
spec fn Run.has_warned_after_order(self, order: Order, before: Run) -> Bool {
  if order is :start_test(_) { @warnings == before.warnings } else { @has_warned_since(before) }
}

// Warnings have been added just if a test has opened its valve since, with the valves off Auto.
spec fn Run.has_warned_since(self, before: Run) -> Bool {
  if not @has_auto_valves
      and @desk.manifold.test is some(test)
      and before.desk.manifold.opening(test.well) < test.opening {
    @warnings == before.warnings + warnings_of(@desk, test.well)
  } else {
    @warnings == before.warnings
  }
}
