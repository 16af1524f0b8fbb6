// How spare allowance is shared out. A poor guess here costs messages, and nothing worse, as long
// as the shares don't add up to more than there is.
import ./protocol { Side }

// How fast an office's net bookings have been moving. Each report halves the weight of the earlier
// ones. Counts and times are kept apart, so that two reports close together can't swing the pace.
pub data Pace { net: F64 = 0.0, seconds: F64 = 0.0 }

pub fn Pace.after(self, change: Int, elapsed: Duration) -> Pace {
  Pace { net: @net / 2.0 + F64(change), seconds: @seconds / 2.0 + elapsed.float_seconds() }
}

// Net bookings per second toward the target. It's 0 for an office that's moving away from it.
fn Pace.toward_target(self, side: Side) -> F64 {
  progress = F64(side.toward_target(1)) * @net
  if progress > 0.0 and @seconds > 0.0 { progress / @seconds } else { 0.0 }
}

// The busiest office has this weight, and the others have less in proportion.
const top_weight = 1_000_000

fn weights(paces: [Pace], side: Side) -> List<Size> {
  speeds = paces.map(pace => pace.toward_target(side))
  fastest = speeds.max_by(speed => speed) else 0.0
  earned: List<Size> = speeds.map(speed => {
    if fastest > 0.0 {
      (speed / fastest * F64(top_weight)).to_int_clamped(0, top_weight)
    } else {
      0
    }
  })

  // Every office gets a fifth of the average on top, since an idle one may wake up.
  base = 1 + earned.sum() / (5 * max(paces.size, 1))
  earned.map(weight => weight + base)
}

// Gives each office a share of `spare`, by its pace. A quarter is held back, so that an office that
// runs out early can have more without disturbing the others.
pub fn divide(spare: Int, paces: [Pace], side: Side) -> List<Int> {
  require spare >= 0
  claim result.size == paces.size
  claim every share in result { share >= 0 }
  claim result.sum() <= spare

  in_proportion(spare - spare / 4, weights(paces, side))
}

fn in_proportion(amount: Int, weights: [Size]) -> List<Int> {
  require amount >= 0
  claim result.size == weights.size
  claim every share in result { share >= 0 }
  claim result.sum() <= amount

  whole = weights.sum()
  var shares = List<Int>()
  for at, weight in weights {
    invariant shares.size == at and shares.sum() * whole <= amount * weights[..at].sum()

    shares.push(amount.mul_div(weight, whole, :floor) else panic("every office has some weight"))
  }

  shares
}

fn per_hour(changes: [Int]) -> List<Pace> { changes.map(change => Pace {}.after(change, 1h)) }

test "with nothing to go on, the shares are equal" {
  expect divide(400, [Pace {}, Pace {}, Pace {}], :below) == [100, 100, 100]
}

test "a busy office gets more, and an idle one still gets some" {
  expect divide(2400, per_hour([90, 30, 0]), :below) == [1225, 474, 100]
}

test "an office whose cancellations outweigh its bookings counts as idle" {
  expect divide(2400, per_hour([90, 30, -50]), :below)
    == divide(2400, per_hour([90, 30, 0]), :below)
}

test "above the target, the offices that are cancelling get more" {
  expect divide(2400, per_hour([-90, -30, 50]), :above)
    == divide(2400, per_hour([90, 30, 0]), :below)
}

test "the pace follows an office that goes idle" {
  was_busy = Pace {}.after(100, 1h).after(0, 1h).after(0, 1h)
  is_busy = Pace {}.after(0, 1h).after(0, 1h).after(100, 1h)
  shares = divide(1000, [was_busy, is_busy], :below)
  expect shares[1] > 2 * shares[0]
}

test "too little to share stays in reserve" {
  expect divide(each(0, 1), per_hour([5, 5, 5]), :below) == [0, 0, 0]
}
