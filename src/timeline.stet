// What happens to a piece of equipment over time.
import ./kitchen { Kitchen, NeedId }
import ./pieces { Pieces }
import ./rules { Status }
import ./span { Span }

// Pieces of one lot that have the same bookings, which are in order of time. Planning by groups
// makes a thousand plates no more work than one oven.
pub data Group { lot: Size, pieces: Pieces, bookings: List<Booking> = [] }

// A trip to an event, and the status that the pieces have there.
pub data Booking { need: NeedId, status: Status, span: Span }

// The state in which pieces came back from their last use.
pub data Idle { status: Status, since: Moment }

// Where a booking that starts at this moment would go among the others.
pub fn Group.position(self, start: Moment) -> Size {
  claim result <= @bookings.size

  @bookings.partition_point(booking => booking.span.start < start)
}

pub fn Group.idle_before(self, kitchen: Kitchen, position: Size) -> Idle {
  if position == 0 {
    lot = kitchen.lots[@lot]
    return Idle { status: lot.status, since: lot.free_from() }
  }

  previous = @bookings[position - 1]
  Idle { status: previous.status, since: previous.span.end }
}
