// The rules that the coordinator follows. It divides the distance to the target into allowances,
// and keeps some in reserve. `decide` and `rebalance` choose among four steps, which follow them in
// this order:
//
// 1. A recall. When the reserve is low, it asks for every allowance back. An office that doesn't
//    answer in time is lost, and counts as having used its allowance.
// 2. A check. Counts that were reported at different times can add up to a total that never was. So
//    when they seem to have crossed, it asks every office again. It checks a rise without the lost
//    offices if the others' counts alone reach the target.
// 3. A grant. If they haven't crossed, each office with no allowance gets a share of the reserve.
// 4. A hush. A fall can't be confirmed without the lost offices, so after two hours it hushes the
//    others. It ends a hush with a recall, which brings their counts up to date.
//
// Its driver calls `decide`, and then `take_orders` and `take_calls`: at the start, after each
// `receive` and `call_roll`, after `receive_here` from an office that's lost, and at `next_wake`.
// All but `decide` are in coordinator/messages.stet, and the claims' terms are defined in
// coordinator/vocabulary.stet.
import ./account { Account }
import ./check { Answer, Check }
import ./ledger { Ledger }
import ./protocol { Message, OfficeId, Report, Side, Span, is_on_side }
import ./retry { Timeout }
import ./shares

part coordinator/messages, coordinator/vocabulary, proofs/coordinator

// Allowances are worth recalling when they add up to more than this many times the reserve.
const recall_ratio = 16

// The offices in reach are hushed once one fall has stood as assumed for this long.
const long_fall = 2h

pub type Target = Int where it >= 1

pub type Alert =
  // The true total was on this side of the target at that time, whatever these offices had.
  | confirmed(side: Side, as_of: Duration, without: List<OfficeId>)
  // The total is on this side, if these offices have used all that they were allowed.
  | assumed(side: Side, unreachable: List<OfficeId>)
  // The latest counts no longer bear out the assumed crossing to this side.
  | withdrawn(side: Side)
  // The office has become unreachable.
  | lost(OfficeId)
  // It has answered since then.
  | back(OfficeId)

// The alerts that one event brings.
pub data News {
  contacts: List<Alert> = [],   // Offices that are lost or back, lowest first.
  confirmation: Alert? = none,  // A crossing that's confirmed.
  assumption: Alert? = none,    // A crossing that's assumed or withdrawn.
}

pub fn News.in_order(self) -> List<Alert> {
  var alerts = @contacts
  if @confirmation is some(alert) { alerts.push(alert) }
  if @assumption is some(alert) { alerts.push(alert) }
  alerts
}

pub type Coordinator {
  pub readonly target: Target,
  pub readonly timeout: Timeout,
  pub readonly ledger: Ledger,
  pub readonly side: Side = :below,  // Where the total was last confirmed to be.
  // A new check doesn't replace one that's still open. On a lossy network some answer is always
  // late, and each check would be replaced just before it could confirm anything.
  pub readonly checks: List<Check> = [],
  pub readonly checks_begun: Int = 0,
  // When the crossing that stands as assumed was announced, until it's confirmed or withdrawn.
  pub readonly assumed_at: Duration? = none,
}
  claim @ledger.timeout == @timeout

  // Only an office that was left out of a rise may hold an allowance from before it, and it's still
  // being asked to give that up.
  claim every account in @ledger.accounts {
    (if account.held() is some(held) { (held.side == @side) != account.is_left_out })
      and if account.is_left_out { @side == :above and account.standing is :recalled(_, _) }
  }

  // Every check is over as soon as anything is granted.
  claim every check in @checks {
    0 <= check.number < @checks_begun and fits(check, @ledger.accounts)
  }
  claim @checks_begun >= 0

  // If every office may be holding an allowance, then using them all up doesn't cross the target.
  claim if (every account in @ledger.accounts { account.held() is not none }) {
    is_on_side(assumed_sum(@ledger.accounts), @target, @side)
  }

  // Nothing is granted while a crossing is assumed, and some office has no allowance.
  claim if @is_assuming() {
    (every account in @ledger.accounts { account.standing is not :granted(_) })
      and any account in @ledger.accounts { account.held() is none }
  }

  // A recall is repeated until it's answered, and takes the place of any roll call.
  claim every account in @ledger.accounts {
    if account.standing is :recalled(_, _) {
      account.next_send is not none and account.call is none
    }
  }

  // An office is hushed only once it has given up its allowance.
  claim every account in @ledger.accounts {
    if account.is_hushed { account.is_released() }
  }

pub fn Coordinator.new(offices: Size, target: Target, timeout: Timeout) -> Coordinator {
  require offices >= 1
  claim result.target == target and result.side == :below and result.ledger.accounts.size == offices
  claim result.checks_begun == 0 and not result.is_assuming() and result.timeout == timeout
  claim every account in result.ledger.accounts {
    account.serial == 0 and account.standing == :released(Span.at(0))
  }

  claim every account in result.ledger.accounts { account.call is none and not account.is_lost }
  claim not is_any_hushed(result.ledger.accounts)

  Coordinator { target, timeout, ledger: Ledger.of(List.filled(offices, Account {}), timeout) }
}

pub fn Coordinator.decide(edit self, now: Duration) -> News {
  proved require @hushes_only_for_a_fall()
  claim @target == old @target and @ledger.accounts.size == (old @ledger.accounts).size
  claim are_new_orders_due(@ledger.accounts, old @ledger.accounts, now)

  // Recalls, and who is lost.
  claim @has_kept_waits(old self, now)
  claim @has_told_who_is_lost(now)
  claim is_contact_announced(result.contacts, old @ledger.accounts, @ledger.accounts)

  // Checks.
  claim @has_checked_unless_held_up(old self, result.confirmation, now)
  claim @has_kept_checks(old self, now)
  claim is_confirmed_when_borne_out(result.confirmation, old self, now)
  claim @has_changed_side_only_by(result.confirmation, old @side)
  claim @has_left_out_only_by(result.confirmation, old self)

  // Grants.
  claim @has_kept_allowances(old self)
  claim @has_left_room(old self)
  claim @has_granted_when_due(old self)

  // Assumptions.
  claim @has_acted(now) and @has_grounds_for(result.assumption, now)
  claim is_assumption_announced(result, (old self).is_assuming(), @is_assuming())
  claim @has_dated_assumption(result.assumption, old @assumed_at, now)

  // Hushes.
  claim @has_hushed_when_due(old @ledger.accounts, now) and @hushes_only_for_a_fall()

  contacts = @update_contacts(now)
  if @is_awaiting(now) { return News { contacts } }

  confirmation = @conclude_check()
  proof confirmation_keeps_counts(self, old self)
  proof totals_are_right(self)

  if @has_outdated_hush() {
    @end_hush(now)
    if @is_awaiting(now) { return News { contacts, confirmation } }
  }

  assumption = @rebalance(now)
  if @is_long_fall(now) and not @is_awaiting(now) { @hush_released(now) }
  News { contacts, confirmation, assumption }
}

// Grants, recalls or begins a check, once no answer is awaited. It may assume a crossing, or
// withdraw one.
fn Coordinator.rebalance(edit self, now: Duration) -> Alert? {
  proved require not is_waiting(@ledger.accounts, now, @timeout) and @has_told_who_is_lost(now)
  proved require if is_any_hushed(@ledger.accounts) {
    @is_assuming() and not is_on_side(assumed_sum(@ledger.accounts), @target, @side)
  }

  claim @target == old @target and @timeout == old @timeout and @side == old @side
  claim are_new_orders_due(@ledger.accounts, old @ledger.accounts, now)
  claim @has_kept_waits(old self, now) and @has_told_who_is_lost(now)
  claim @has_checked_when_due(old @ledger.accounts, old @checks_begun)
  claim @has_kept_checks(old self, now)
  claim @has_kept_allowances(old self) and @has_left_room(old self)
  claim @has_granted_when_due(old self)
  claim @has_acted(now) and @has_grounds_for(result, now)
  claim is_assumption_announced(
    News { assumption: result },
    (old self).is_assuming(),
    @is_assuming(),
  )
  claim @has_dated_assumption(result, old @assumed_at, now)
  claim if is_any_hushed(old @ledger.accounts) { @is_assuming() }

  // Nobody is lost, back, left out or hushed here.
  claim every office, account in @ledger.accounts {
    before = (old @ledger.accounts)[office]
    account.is_lost == before.is_lost
      and account.is_left_out == before.is_left_out
      and (before.is_hushed or not account.is_hushed)
  }

  proof totals_are_right(self)
  reserve = room(@assumed_total(), @target, @side)
  if reserve >= 0 and not @is_worth_recalling(reserve) {
    grant_released(edit @ledger, now, @side, reserve)
    @checks.clear()
    return if @assumed_at.take() is not none { :withdrawn(@side.opposite()) } else { none }
  }

  if @ledger.totals.released == @ledger.accounts.size {
    @begin_check(now)
  } else if @ledger.totals.granted > 0 {
    recall_all(edit @ledger, now)
  }

  // A new recall isn't always awaited, since it may have taken the place of an overdue roll call.
  if reserve >= 0 or @is_awaiting(now) { return none }

  // There's nothing left to grant or to recall. The offices that can be reached go on reporting, so
  // this is looked at again until the others answer, or aren't needed.
  if @can_rise_without_the_missing() { @begin_check(now) }

  // That check may fail again and again, so it doesn't hold this alert back.
  if @is_assuming() { return none }
  @assumed_at = now
  :assumed(@side.opposite(), @unreachable_offices(now))
}

pub fn Coordinator.is_assuming(self) -> Bool { @assumed_at is not none }

// The worldwide total, if every office has used all that it may be holding.
pub fn Coordinator.assumed_total(self) -> Int { @ledger.totals.assumed_count }

// How far `total` can move toward the target without crossing it. It's negative if it has crossed.
fn room(total: Int, target: Target, side: Side) -> Int {
  match side {
    :below => target - 1 - total
    :above => total - target
  }
}

// ---- Recalls, and who is lost ----

// Whether some office needs an allowance, and the others may be holding far more than the reserve.
fn Coordinator.is_worth_recalling(self, reserve: Int) -> Bool {
  @ledger.totals.released > 0 and @ledger.totals.recallable > reserve * recall_ratio
}

fn recall_all(edit ledger: Ledger, now: Duration) {
  proved require every account in ledger.accounts {
    if account.standing is :recalled(_, _) { account.call is none and not account.is_hushed }
  }

  claim ledger.timeout == old ledger.timeout
  claim not is_any_hushed(ledger.accounts)
  claim every office, account in ledger.accounts {
    before = (old ledger.accounts)[office]
    may_follow(account, before)
      and account.held() == before.held()
      and account.is_lost == before.is_lost
      and account.is_left_out == before.is_left_out
      and account.serial == before.serial + if before.standing is :recalled(_, _) { 0 } else { 1 }
  }

  claim every office, account in ledger.accounts {
    account.standing is :recalled(_, _)
      and is_wait_kept(account, (old ledger.accounts)[office], now)
  }

  claim are_new_orders_due(ledger.accounts, old ledger.accounts, now)
  claim assumed_sum(ledger.accounts) == assumed_sum(old ledger.accounts)
    and released_sum(ledger.accounts) == 0

  ledger.edit_each((_, edit account) => account.recall(now))
}

// Some office still has time to answer a recall.
fn Coordinator.is_awaiting(self, now: Duration) -> Bool {
  proved require @has_told_who_is_lost(now)
  claim result == is_waiting(@ledger.accounts, now, @timeout)

  @ledger.totals.awaited > 0
}

// Returns a contact line for each office that has been lost, or is back, since its last one.
fn Coordinator.update_contacts(edit self, now: Duration) -> List<Alert> {
  claim is_contact_announced(result, old @ledger.accounts, @ledger.accounts)
  claim every office, account in @ledger.accounts {
    before = (old @ledger.accounts)[office]
    identical(account, Account { ..before, is_lost: is_overdue(before, now, @timeout) })
  }

  claim assumed_sum(@ledger.accounts) == assumed_sum(old @ledger.accounts)
  claim released_sum(@ledger.accounts) == released_sum(old @ledger.accounts)

  if not @ledger.may_have_contact_news(now) { return [] }

  timeout = @timeout
  var lines = List<Alert>()
  @ledger.edit_each((office, edit account) => {
    is_lost = account.is_unreachable(now, timeout)
    if is_lost == account.is_lost { return }

    account.is_lost = is_lost
    lines.push(if is_lost { :lost(office) } else { :back(office) })
  })

  lines
}

fn Coordinator.unreachable_offices(self, now: Duration) -> List<OfficeId> {
  claim lists_overdue(result, @ledger.accounts, now, @timeout)

  var offices = List<OfficeId>()
  for office, account in @ledger.accounts {
    if account.is_unreachable(now, @timeout) { offices.push(office) }
  }

  offices
}

// ---- Checks ----

fn Coordinator.can_rise_without_the_missing(self) -> Bool {
  claim result == (@side == :below and released_sum(@ledger.accounts) >= @target)

  @side == :below and @ledger.totals.released_count >= @target
}

// A check is a recall of the offices that have just answered one.
fn Coordinator.begin_check(edit self, now: Duration) {
  answers: List<Answer> =
    @ledger.accounts.map(account => if account.is_released() { :awaited } else { :not_asked })
  @checks.retain(check => check.is_open())
  @checks.push(Check.new(@checks_begun, now, answers))
  @checks_begun += 1
  recall_all(edit @ledger, now)
}

// Changes sides if a check has shown a crossing.
fn Coordinator.conclude_check(edit self) -> Alert? {
  check = @checks[try find_latest_proof(@checks, @side, @target)]
  missing = leave_out_the_missing(edit @ledger, check)
  began = check.began
  @checks.clear()
  @side = @side.opposite()
  @assumed_at = none
  :confirmed(@side, began, missing)
}

fn find_latest_proof(checks: [Check], side: Side, target: Target) -> Size? {
  claim if result is some(at) {
    at < checks.size and checks[at].is_proof(side, target)
  } else {
    every check in checks { not check.is_proof(side, target) }
  }

  for at, check in reverse checks {
    if check.shows_crossing(side, target) { return at }
  }

  none
}

// Returns the offices that the check did without. Each counts as 0 until it answers.
fn leave_out_the_missing(edit ledger: Ledger, check: Check) -> List<OfficeId> {
  require check.answers.size == ledger.accounts.size
  claim ledger.timeout == old ledger.timeout and ledger.accounts.size == (old ledger.accounts).size
  claim lists_missing(result, check, old ledger.accounts)
  claim every office, account in ledger.accounts {
    identical(account, Account { ..(old ledger.accounts)[office], is_left_out: result.has(office) })
  }

  var missing = List<OfficeId>()
  ledger.edit_each((office, edit account) => {
    account.is_left_out = check.answers[office] is not :given(_) and not account.is_released()
    if account.is_left_out { missing.push(office) }
  })

  missing
}

// ---- Grants ----

// Gives each office that has no allowance its share of the reserve.
fn grant_released(edit ledger: Ledger, now: Duration, side: Side, reserve: Int) {
  require reserve >= 0
  proved require every account in ledger.accounts { not account.is_hushed }
  claim ledger.timeout == old ledger.timeout
  claim every office, account in ledger.accounts {
    is_granted_if_released(account, (old ledger.accounts)[office], side)
  }

  claim are_new_orders_due(ledger.accounts, old ledger.accounts, now)
  claim toward(side, assumed_sum(ledger.accounts) - assumed_sum(old ledger.accounts)) <= reserve

  if ledger.totals.released == 0 { return }

  extras = shares.divide(reserve, ledger.accounts.map(account => account.pace), side)
  for office in 0..ledger.accounts.size {
    invariant toward(side, assumed_sum(ledger.accounts) - assumed_sum(old ledger.accounts))
      <= extras[..office].sum()

    if not ledger.accounts[office].is_released() { continue }

    var account = copy ledger.accounts[office]
    account.grant(now, side, extras[office])
    ledger.put(office, account)
  }
}

// ---- Hushes ----

fn Coordinator.is_long_fall(self, now: Duration) -> Bool {
  @side == :above and @assumed_at is some(since) and now - since >= long_fall
}

fn Coordinator.hush_released(edit self, now: Duration) {
  claim every office, account in @ledger.accounts {
    before = (old @ledger.accounts)[office]
    identical(account, Account {
      ..before,
      is_hushed: before.is_released(),
      next_send: account.next_send,
    })
  }

  claim are_new_orders_due(@ledger.accounts, old @ledger.accounts, now)
  claim assumed_sum(@ledger.accounts) == assumed_sum(old @ledger.accounts)

  if @ledger.totals.hushed == @ledger.totals.released { return }

  @ledger.edit_each((_, edit account) => account.hush(now))
}

// Some office is hushed, but the fall is no longer assumed, or the latest counts don't bear it out.
fn Coordinator.has_outdated_hush(self) -> Bool {
  @ledger.totals.hushed > 0 and (not @is_assuming() or room(@assumed_total(), @target, @side) >= 0)
}

// A hushed office's count may be an hour old, so it's recalled before any withdrawal or grant. Any
// check is dropped, or it could confirm a fall while that recall is still unanswered.
fn Coordinator.end_hush(edit self, now: Duration) {
  @checks.clear()
  recall_all(edit @ledger, now)
}
