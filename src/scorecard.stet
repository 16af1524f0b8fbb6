// Sets the coordinator's alerts beside what really happened.
import ./bookings { Change }
import ./coordinator { Alert }
import ./protocol { OfficeId, Side, side_of }

// The true total moved to this side of the target.
pub data Crossing { at: Duration, side: Side }

// An alert, and how things stood when it was raised.
pub data Entry {
  at: Duration,
  alert: Alert,
  delay: Duration?,  // Since the true crossing, if the alert is about one.
  true_total: Int,
  changes: Int,
  messages: Int,
}

// One office's part in a run. Its bookings and cancellations are seats. Its messages are those to
// it and from it, even if they were lost.
pub data Tally { bookings: Int = 0, cancellations: Int = 0, messages: Int = 0 }

pub type Scorecard {
  target: Int,
  pub readonly true_total: Int = 0,
  // The messages that it would take to report every change, once, over a perfect network.
  pub readonly changes: Int = 0,
  pub readonly tallies: List<Tally>,
  pub readonly entries: List<Entry> = [],
  unconfirmed: List<Crossing> = [],  // The true crossings since the last one that was confirmed.
  passed_over: List<Duration> = [],  // How long each earlier undone crossing lasted.
}
  // The total is the table's bookings less its cancellations.
  claim @true_total
    == @tallies.sum(tally => tally.bookings) - @tallies.sum(tally => tally.cancellations)

pub fn Scorecard.new(offices: Size, target: Int) -> Scorecard {
  Scorecard { target, tallies: List.filled(offices, Tally {}) }
}

pub fn Scorecard.messages(self) -> Int { @tallies.sum(tally => tally.messages) }

pub fn Scorecard.note_message(edit self, office: OfficeId) { @tallies[office].messages += 1 }

pub fn Scorecard.note_change(edit self, change: Change) {
  // It's one change however many seats it has, and they all go in one column of its office's row.
  claim @changes == old @changes + 1 and @true_total == old @true_total + change.net
  claim @tallies.size == (old @tallies).size and every office, after in @tallies {
    before = (old @tallies)[office]
    net = if office == change.office { change.net } else { 0 }
    after.bookings == before.bookings + max(net, 0)
      and after.cancellations == before.cancellations + max(-net, 0)
  }

  @changes += 1
  edit tally = @tallies[change.office]
  if change.net > 0 { tally.bookings += change.net } else { tally.cancellations -= change.net }

  was = side_of(@true_total, @target)
  @true_total += change.net
  side = side_of(@true_total, @target)
  if side != was { @unconfirmed.push(Crossing { at: change.at, side }) }
}

pub fn Scorecard.note_alert(edit self, now: Duration, alert: Alert) {
  crossing: Crossing? = match alert {
    :confirmed(side, as_of, _) => @confirm(side, as_of)
    :assumed(_, _) => @standing_crossing()
    :withdrawn(_) | :lost(_) | :back(_) => none
  }

  @entries.push(Entry {
    at: now,
    alert,
    delay: crossing.map(real => now - real.at),
    true_total: @true_total,
    changes: @changes,
    messages: @messages(),
  })
}

// Finds the crossing that had put the total on this side at that time. Any before it were undone.
fn Scorecard.confirm(edit self, side: Side, as_of: Duration) -> Crossing {
  position = @unconfirmed.find_last_where(real => real.side == side and real.at <= as_of)
    else panic("a crossing is only confirmed if it really happened")
  crossing = @unconfirmed[position]
  @passed_over.append(excursions(@unconfirmed[..position]))
  @unconfirmed.remove_range(0, position + 1)
  crossing
}

// The crossing that has been neither confirmed nor undone, if there is one.
pub fn Scorecard.standing_crossing(self) -> Crossing? {
  if @unconfirmed.size % 2 == 1 { @unconfirmed.last() } else { none }
}

// How long each crossing lasted that was undone without being confirmed.
pub fn Scorecard.undone(self) -> List<Duration> { @passed_over + excursions(@unconfirmed) }

// The offices whose latest contact line says that they're lost, lowest first.
pub fn Scorecard.unreachable(self) -> List<OfficeId> {
  var offices = Set<OfficeId>()
  for entry in @entries {
    if entry.alert is :lost(office) { offices.add(office) }
    if entry.alert is :back(office) { _ = offices.swap_remove(office) }
  }

  offices.keys().sorted()
}

// Every second crossing undoes the one before it.
fn excursions(crossings: [Crossing]) -> List<Duration> {
  List.filled_by(crossings.size / 2, pair => crossings[2 * pair + 1].at - crossings[2 * pair].at)
}
