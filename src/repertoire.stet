// Which of an exhibit's tours plays next, and which are retired. A tour is known by its position.
import ./gallery { FailureLimit }
import ./player { Outcome }

pub type Repertoire {
  pub readonly retire_after: FailureLimit,
  // For each tour, how many times it has failed since it last finished.
  pub readonly failures: List<Int>,
  next: Size = 0,
}

pub spec fn Repertoire.is_active(self, tour: Size) -> Bool {
  @failures.get(tour) is some(count) and count < @retire_after
}

pub spec fn Repertoire.has_same_failures(self, earlier: Repertoire) -> Bool {
  @retire_after == earlier.retire_after and @failures == earlier.failures
}

// Whether this one outcome is all that has been counted since `earlier`.
pub spec fn Repertoire.has_counted(
  self,
  earlier: Repertoire,
  played: Size,
  outcome: Outcome,
) -> Bool {
  @retire_after == earlier.retire_after
    and @failures.size == earlier.failures.size
    and every tour, count in earlier.failures {
      @failures[tour] == match outcome {
        :finished if tour == played => 0
        :crashed(_) | :lost(_) if tour == played => count + 1
        else => count
      }
    }
}

pub fn Repertoire.new(tour_count: Size, retire_after: FailureLimit) -> Repertoire {
  claim result.retire_after == retire_after and result.failures.size == tour_count
  claim every count in result.failures { count == 0 }

  Repertoire { retire_after, failures: List.filled(tour_count, 0) }
}

pub fn Repertoire.is_retired(self, tour: Size) -> Bool { @failures[tour] >= @retire_after }

pub fn Repertoire.has_tours(self) -> Bool { @first_active(0) is not none }

fn Repertoire.first_active(self, from: Size) -> Size? {
  for tour in from..@failures.size {
    if not @is_retired(tour) { return tour }
  }

  none
}

// The tours take turns.
pub fn Repertoire.pick(edit self) -> Size? {
  claim if result is some(tour) { tour < @failures.size and @failures[tour] < @retire_after }
  claim if result is none {
    every count in @failures { count >= @retire_after }
  }

  claim @failures == old @failures and @retire_after == old @retire_after

  tour = try (@first_active(@next) else @first_active(0))
  @next = tour + 1
  tour
}

pub fn Repertoire.record(edit self, tour: Size, has_finished: Bool) {
  require tour < @failures.size and not @is_retired(tour)
  claim @failures[tour] == if has_finished { 0 } else { old @failures[tour] + 1 }
  claim @retire_after == old @retire_after and @failures.size == old @failures.size

  // No tour is retired for finishing, or for another's failure.
  claim every other in 0..@failures.size {
    if @is_retired(other) and not (old self).is_retired(other) {
      other == tour and not has_finished
    }
  }

  @failures[tour] = if has_finished { 0 } else { @failures[tour] + 1 }
}
