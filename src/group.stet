// Many seats that are booked or cancelled in one step, on top of the made-up changes.
import time
import ./bookings { Change }
import ./protocol { OfficeId }

const max_seats = 1_000_000

// It's written as OFFICE:TIME:SEATS, as in 3:20h:-400, where the first office is 1.
pub type Group = Change where it.at >= 0s and it.net != 0 and -max_seats <= it.net <= max_seats

pub Group is Shown {
  fn text(self) -> Text { "{@office + 1}:{time.format_duration(@at)}:{@net}" }
}

pub Group is FromText {
  misfit = "must be an office, a time and 1 to 1,000,000 seats, such as 3:20h:400 or 3:30h:-400"

  fn read(text: Str) -> Group? {
    [number, moment, amount] = text.split(':').list() else return none
    office = try OfficeId.of(try number.parse_digits(10) - 1)
    at = try time.parse_duration(moment)
    size = try amount.trim_prefix("-").parse_digits(10)
    Group.of(Change { at, office, net: if amount.starts_with("-") { -size } else { size } })
  }
}
