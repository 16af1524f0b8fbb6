// Many seats that are booked or cancelled in one step, on top of the made-up changes.
import ./bookings { Change }
import ./protocol { OfficeId }

const max_seats = 1_000_000

// Seats that are booked, or cancelled if it's negative.
pub type Seats = Int where -max_seats <= it <= max_seats and it != 0

pub data Group { office: OfficeId, at: Duration, seats: Seats } where at >= 0s

pub fn Group.change(self) -> Change { Change { at: @at, office: @office, net: @seats } }
