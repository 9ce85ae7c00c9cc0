// A suspicion is the engineer's alone. That giving or withdrawing one changes no rate or date is
// claimed under Run, by `knows_the_same_as`.
part of run

// Only the engineer suspects a well, or withdraws that.
spec fn Run.has_suspected_as_told(self, order: Order, before: Run) -> Bool {
  every well: Well {
    every suspect: Suspect {
      @desk.suspects(well, suspect) == match order {
        :set_suspected(named, it, is_suspected) if named == well and it == suspect => is_suspected
        else => before.desk.suspects(well, suspect)
      }
    }
  }
}

// A suspicion ends as its well's test counts. The console never starts one, whatever the deck says.
spec fn Run.has_kept_suspicions_after_hour(self, before: Run) -> Bool {
  every well: Well {
    if well == before.desk.well_due_at(@hour()) {
      @desk.estimates[Int(well)].suspected.is_empty()
    } else {
      @desk.estimates[Int(well)].suspected == before.desk.estimates[Int(well)].suspected
    }
  }
}
