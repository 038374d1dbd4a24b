// An exhibit's place in the rotation: its waiting copy, and how its tours have gone.
import ./gallery { Exhibit, Gallery }
import ./instances
import ./menu { Offer }
import ./player { Outcome }
import ./repertoire { Repertoire }
import ./standby { Standby }

// How long a welcome screen is shown before a tour, and when there is no tour to follow it.
const short_welcome = 3s
const long_welcome = 20s

pub type Bay { pub standby: Standby, pub repertoire: Repertoire, has_start_failed: Bool = false }

pub fn Bay.new(exhibit: Exhibit, gallery: Gallery, now: MonotonicTime) -> Bay {
  Bay {
    standby: Standby.new(exhibit, gallery.patience, now),
    repertoire: Repertoire.new(exhibit.tours.size, gallery.retire_after),
  }
}

// A visitor gives up their session for this exhibit, so it's not enough that it once was ready.
pub fn Bay.can_be_chosen(self) -> Bool { @standby.was_at_welcome_when_tended() }

pub fn Bay.offer(self) -> Offer {
  Offer { name: @standby.exhibit.name, can_be_chosen: @can_be_chosen() }
}

// Tours that can't be started are tried less often, so that they don't flood the log.
pub fn Bay.welcome_time(self) -> Duration {
  has_tour_to_play = @repertoire.has_tours() and not @has_start_failed
  if @standby.has_reached_welcome() and not has_tour_to_play { long_welcome } else { short_welcome }
}

// Counts a tour's outcome, and logs it unless the tour finished.
pub fn Bay.record(edit self, tour: Size, outcome: Outcome) {
  @has_start_failed = outcome is :not_started(_) | :no_welcome
  if not @has_start_failed { @repertoire.record(tour, outcome is :finished) }

  failure: LogLine = match outcome {
    :finished => return
    :crashed(status) => "crashed: its program {instances.describe_exit(status)}"
    :lost(expected) => "lost its place: it never saw {expected}"
    :not_started(status) => "was skipped: its program {instances.describe_exit(status)}"
    :no_welcome => "was skipped: its program never showed its welcome screen"
  }

  exhibit = @standby.exhibit
  subject: LogLine = "tour {exhibit.tours[tour].name} of {exhibit.name}"
  Log.line("{subject} {failure}")
  if @repertoire.is_retired(tour) { Log.line("{subject} is retired") }
}
