// Works out a run's results again, slowly, from its bookings and its messages. This is a model for
// simulation.tests, so it must share no logic with the scorecard or the nodes.
import random
import ./bookings { Change, Stream }
import ./cluster { MessageId }
import ./coordinator { Alert }
import ./protocol { OfficeId, Side }
import ./scorecard { Crossing, Entry, Scorecard, Tally }
import ./simulation { Scenario, Sending }

// One event of a run: a change, an arrival, an alarm or a roll call. Any alerts come before the
// messages.
pub data Step {
  at: Duration,
  change: Change?,
  arrival: MessageId?,
  is_roll_call: Bool,
  alerts: List<Alert>,
  sendings: List<Sending>,
}

// Every change that the scenario asks for. The sort is stable, so groups at one instant stay in the
// order given, and before a made-up change.
pub fn changes_of(scenario: Scenario) -> List<Change> {
  made_up = Stream.new(scenario.demand, random.stream(scenario.seed, 0)).list()
  (scenario.groups.map(group => Change { ..group }) + made_up).sorted_by(change => change.at)
}

// The first change that leaves its office below 0, and that office's net bookings after it.
pub fn first_below_zero(scenario: Scenario) -> (Change, Int)? {
  var counts = Map<OfficeId, Int>()
  for change in changes_of(scenario) {
    counts.get_or_insert(change.office, 0) += change.net
    if counts[change.office] < 0 { return (change, counts[change.office]) }
  }

  none
}

// A time that the true total spent on one side of the target. The last one has no end.
type Spell { side: Side, from: Duration, to: Duration? = none, is_confirmed: Bool = false }

fn spells_of(changes: [Change], target: Int) -> List<Spell> {
  var spells: List<Spell> = [Spell { side: :below, from: 0s }], total = 0
  for change in changes {
    total += change.net
    side: Side = if total >= target { :above } else { :below }
    if side != spells[spells.size - 1].side {
      spells[spells.size - 1].to = change.at
      spells.push(Spell { side, from: change.at })
    }
  }

  spells
}

// Expects every number on the card to be what the steps add up to.
pub fn check_score(scenario: Scenario, steps: [Step], card: Scorecard) {
  changes = steps.filter_map(step => step.change)
  sendings = steps.flat_map(step => step.sendings)
  expect card.true_total == changes.sum(change => change.net)
  expect card.changes == changes.size and card.messages() == sendings.size
  expect card.tallies == List.filled_by(scenario.demand.offices, office => Tally {
    bookings: changes.sum(change => if change.office == office { max(change.net, 0) } else { 0 }),
    cancellations: changes.sum(change => if change.office == office {
      max(-change.net, 0)
    } else {
      0
    }),
    messages: sendings.count(sending => sending.message.office() == office),
  })

  var spells = spells_of(changes, scenario.target), entries = List<Entry>()
  for index, step in steps {
    for alert in step.alerts {
      entries.push(entry_for(alert, step.at, steps[..index], scenario.target))
      if alert is :confirmed(_, as_of, _) { spells[spell_at(spells, as_of)].is_confirmed = true }
    }
  }

  expect card.entries == entries

  alerts = steps.flat_map(step => step.alerts)
  offices = List.filled_by(scenario.demand.offices, office => OfficeId(office))
  expect card.unreachable() == offices.filter(office => {
    alerts.count(alert => alert == :lost(office)) > alerts.count(alert => alert == :back(office))
  })

  // A spell is left out if it's unconfirmed, and the last confirmation said the opposite.
  var believed = Side.below, undone = List<Duration>(), standing: Crossing? = none
  for spell in spells {
    if spell.is_confirmed { believed = spell.side }
    if spell.side == believed { continue }
    match spell.to {
      some(to) => undone.push(to - spell.from)
      none => standing = Crossing { at: spell.from, side: spell.side }
    }
  }

  expect card.undone() == undone
  expect card.standing_crossing() == standing
}

fn spell_at(spells: [Spell], at: Duration) -> Size {
  spells.find_last_where(spell => spell.from <= at) else panic("the first spell begins at 0s")
}

fn entry_for(alert: Alert, now: Duration, earlier: [Step], target: Int) -> Entry {
  changes = earlier.filter_map(step => step.change)
  spells = spells_of(changes, target)
  delay: Duration? = match alert {
    :confirmed(side, as_of, without) => {
      others = changes.filter(change => change.at <= as_of and not without.has(change.office))
      expect (others.sum(change => change.net) >= target) == (side == :above)

      spell = spells[spell_at(spells, as_of)]
      expect spell.side == side
      now - spell.from
    }
    :assumed(side, _) => {
      spell = spells[spells.size - 1]
      if spell.side == side { now - spell.from } else { none }
    }
    :withdrawn(_) | :lost(_) | :back(_) => none
  }

  Entry {
    at: now,
    alert,
    delay,
    true_total: changes.sum(change => change.net),
    changes: changes.size,
    messages: earlier.sum(step => step.sendings.size),
  }
}
