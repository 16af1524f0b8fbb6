// The command lines that are refused, and what's said about each.
import server/scenarios
import ./command { expect_refused }

with scenarios

test "an option that's out of its range is refused" {
  expect_refused("--offices 0", "--offices: must be at least 1")
  expect_refused("--target 0", "--target: must be at least 1")
  expect_refused("--duration 0s", "--duration: must be more than 0s")
  expect_refused("--latency 0s", "--latency: must be at least 1ms")
  expect_refused("--loss 101", "--loss: must be from 0 to 100")
  expect_refused("--roll-call 59s", "--roll-call: must be at least 1m")
}

test "a number that's too large for its option is refused" {
  expect_refused("--offices 65536", "--offices must be from 0 to 65535")
  expect_refused("--target 4294967296", "--target must be from 0 to 4294967295")
  expect_refused("--rate 4294967296", "--rate must be from 0 to 4294967295")
}

test "a storm has to end after it starts" {
  expect_refused("--storm 2h..1h", "--storm must be a start and a later end, such as 90m..2h")
}

test "each outage has to name an office that exists" {
  arguments = each("--outage 9:1h..2h", "--outage 1:1h..2h --outage 9:1h..2h")
  expect_refused(arguments, "--outage names an office above --offices")
}

test "each group has to name an office that exists" {
  expect_refused("--group 8:1h:5 --group 9:1h:5", "--group names an office above --offices")
}

test "each group has to come before the bookings end" {
  arguments = each("--group 3:48h:400", "--group 1:1h:5 --group 1:2h:5 --duration 2h")
  expect_refused(arguments, "--group must come before --duration ends")
}

test "a group that's badly written is refused" {
  expect_refused(
    "--group {each("3:20h:0", "3:20h:1000001", "3:-1s:5", "0:1h:5", "3:20h")}",
    "--group must be an office, a time and 1 to 1,000,000 seats, such as 3:20h:400 or 3:30h:-400",
  )
}

test "a group that cancels more than its office has is refused before anything is printed" {
  expect_refused(
    "--rate 0 --trace --group 3:1h:300 --group 3:2h:-1500",
    "--group cancels too many: office 3's net bookings would be -1,200 at 2:00:00",
  )
}

test "a run is refused if a group takes an office below 0, at once or later" {
  expect_refused(
    "--offices 2 --rate 0 --duration 1h --group 1:10m:5 --group 1:20m:-6",
    "--group cancels too many: office 1's net bookings would be -1 at 0:20:00",
  )
  expect_refused(
    "--group 1:24h:-2000 --storm 26h..48h",
    "--group cancels too many: office 1's net bookings would be -1 at 36:51:07.30002",
  )
}

test "a group can't cancel what the next group at its instant books" {
  expect_refused(
    "--offices 2 --rate 0 --duration 1h --group 2:10m:-50 --group 2:10m:50",
    "--group cancels too many: office 2's net bookings would be -50 at 0:10:00",
  )
}
