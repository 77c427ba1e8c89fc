// How high a collection gets, if each of its items has a longest stay.
import ./balance { Amount }
import ./heap { Line }

pub data Level {
  ceiling: Amount,
  is_open_ended: Bool,  // A loop of unknown length adds to it, or the loop that drops skips items.
  removed_at: Line,
}
