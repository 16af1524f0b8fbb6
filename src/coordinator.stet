// The rules that the coordinator follows. It divides the distance to the target into allowances,
// and keeps some in reserve. An office that runs out gets more from the reserve. When that's low,
// the coordinator recalls every allowance, and divides the distance that's left.
//
// Counts that were reported at different times can add up to a total that never was. So when they
// seem to have crossed, the coordinator checks: it asks every office again. It checks a rise
// without the unreachable offices if the others' counts alone reach the target.
//
// A fall can't be confirmed without them, so after two hours it hushes the others. It ends a
// hush with a recall, which is repeated until it's answered, and brings their counts up to date.
//
// Its driver calls `decide`, and then `take_orders` and `take_calls`: at the start, after each
// `receive` and `call_roll`, after `receive_here` from an office that's lost, and at `next_wake`.
import ./account { Account }
import ./check { Answer, Check }
import ./ledger { Ledger }
import ./protocol { Message, OfficeId, Report, Side, Span, is_on_side }
import ./retry { Timeout }
import ./shares

part coordinator/messages, coordinator/vocabulary, proofs/coordinator

// Allowances are worth recalling when they add up to more than this many times the reserve.
const recall_ratio = 16

// The offices in reach are hushed once one fall has stood as assumed for this long.
const long_fall = 2h

pub type Target = Int where it >= 1

pub type Alert =
  // The true total was on this side of the target at that time, whatever these offices had.
  | confirmed(side: Side, as_of: Duration, without: List<OfficeId>)
  // The total is on this side, if these offices have used all that they were allowed.
  | assumed(side: Side, unreachable: List<OfficeId>)
  // The latest counts no longer bear out the assumed crossing to this side.
  | withdrawn(side: Side)
  // The office has become unreachable.
  | lost(OfficeId)
  // It has answered since then.
  | back(OfficeId)

// The alerts that one event brings.
pub data News {
  contacts: List<Alert> = [],   // Offices that are lost or back, lowest first.
  confirmation: Alert? = none,  // A crossing that's confirmed.
  assumption: Alert? = none,    // A crossing that's assumed or withdrawn.
}

pub fn News.in_order(self) -> List<Alert> {
  var alerts = @contacts
  if @confirmation is some(alert) { alerts.push(alert) }
  if @assumption is some(alert) { alerts.push(alert) }
  alerts
}

pub type Coordinator {
  pub readonly target: Target,
  pub readonly timeout: Timeout,
  pub readonly ledger: Ledger,
  pub readonly side: Side = :below,  // Where the total was last confirmed to be.
  // A new check doesn't replace one that's still open. On a lossy network some answer is always
  // late, and each check would be replaced just before it could confirm anything.
  pub readonly checks: List<Check> = [],
  pub readonly checks_begun: Int = 0,
  // When the crossing that stands as assumed was announced, until it's confirmed or withdrawn.
  pub readonly assumed_at: Duration? = none,
}
  claim @ledger.timeout == @timeout

  // Only an office that was left out of a rise may hold an allowance from before it, and it's still
  // being asked to give that up.
  claim every account in @ledger.accounts {
    (if account.held() is some(held) { (held.side == @side) != account.is_left_out })
      and if account.is_left_out { @side == :above and account.standing is :recalled(_, _) }
  }

  // Every check is over as soon as anything is granted.
  claim every check in @checks {
    0 <= check.number < @checks_begun and fits(check, @ledger.accounts)
  }
  claim @checks_begun >= 0

  // If every office may be holding an allowance, then using them all up doesn't cross the target.
  claim if (every account in @ledger.accounts { account.held() is not none }) {
    is_on_side(assumed_sum(@ledger.accounts), @target, @side)
  }

  // Nothing is granted while a crossing is assumed, and some office has no allowance.
  claim if @is_assuming() {
    (every account in @ledger.accounts { account.standing is not :granted(_) })
      and any account in @ledger.accounts { account.held() is none }
  }

  // A recall is repeated until it's answered, and takes the place of any roll call.
  claim every account in @ledger.accounts {
    if account.standing is :recalled(_, _) {
      account.next_send is not none and account.call is none
    }
  }

  // An office is hushed only once it has given up its allowance.
  claim every account in @ledger.accounts {
    if account.is_hushed { account.is_released() }
  }

pub fn Coordinator.new(offices: Size, target: Target, timeout: Timeout) -> Coordinator {
  require offices >= 1
  claim result.target == target and result.side == :below and result.ledger.accounts.size == offices
  claim result.checks_begun == 0 and not result.is_assuming() and result.timeout == timeout
  claim every account in result.ledger.accounts {
    account.serial == 0 and account.standing == :released(Span.at(0))
  }

  claim every account in result.ledger.accounts { account.call is none and not account.is_lost }
  claim not is_any_hushed(result.ledger.accounts)

  Coordinator { target, timeout, ledger: Ledger.of(List.filled(offices, Account {}), timeout) }
}

pub fn Coordinator.decide(edit self, now: Duration) -> News {
  proved require @hushes_only_for_a_fall()
  claim @target == old @target and @ledger.accounts.size == (old @ledger.accounts).size

  // However long an office has been silent, it keeps what it was allowed.
  claim every office, account in @ledger.accounts {
    may_follow(account, (old @ledger.accounts)[office])
  }

  // A grant leaves room for every office, reachable or not, to use all that it may be holding.
  claim every office, account in @ledger.accounts {
    if account.held() != (old @ledger.accounts)[office].held() {
      is_on_side(assumed_sum(@ledger.accounts), @target, @side)
    }
  }

  // The side changes when a crossing is confirmed, and at no other time.
  claim if result.confirmation is some(alert) {
    alert is :confirmed(side, _, _) and @side == side and side != old @side
  } else {
    @side == old @side
  }

  claim @has_grounds_for(result.assumption, now)
  claim @has_acted(now)
  claim are_new_orders_due(@ledger.accounts, old @ledger.accounts, now)
  claim is_assumption_announced(result, (old self).is_assuming(), @is_assuming())
  claim @has_told_who_is_lost(now)
  claim is_contact_announced(result.contacts, old @ledger.accounts, @ledger.accounts)
  claim every office, account in @ledger.accounts {
    is_wait_kept(account, (old @ledger.accounts)[office], now)
  }

  // A crossing is confirmed exactly when a check bears it out, and any answer that's still owed is
  // an unreachable office's. The alert names those that the check did without.
  claim (result.confirmation is not none)
    == (not is_waiting(old @ledger.accounts, now, @timeout)
      and any check in old @checks { check.is_proof(old @side, @target) })
  claim if result.confirmation is some(:confirmed(_, as_of, without)) {
    any check in old @checks {
      check.began == as_of
        and check.is_proof(old @side, @target)
        and lists_missing(without, check, old @ledger.accounts)
    }
  }

  // An office comes to count as 0 when a rise is confirmed without it, and at no other time.
  claim every office, account in @ledger.accounts {
    account.is_left_out
      == if result.confirmation is some(:confirmed(_, _, without)) {
        without.has(office)
      } else {
        (old @ledger.accounts)[office].is_left_out
      }
  }

  // A fall that's confirmed while offices are hushed is followed by a recall, and not by a check.
  claim if not is_waiting(old @ledger.accounts, now, @timeout)
      and not (is_any_hushed(old @ledger.accounts) and result.confirmation is not none) {
    @has_checked_when_due(old @ledger.accounts, old @checks_begun)
  } else {
    @checks_begun == old @checks_begun
  }

  // If every office has answered, and their counts haven't crossed, they all get an allowance. If
  // some were hushed, they're all recalled first.
  claim if are_all_released(old @ledger.accounts)
      and is_on_side(assumed_sum(old @ledger.accounts), @target, @side) {
    if is_any_hushed(old @ledger.accounts) {
      every account in @ledger.accounts { account.standing is :recalled(_, _) }
    } else {
      every account in @ledger.accounts { account.standing is :granted(_) }
    }
  }

  claim @has_dated_assumption(result.assumption, old @assumed_at, now)
  claim @has_hushed_when_due(old @ledger.accounts, now)
  claim @hushes_only_for_a_fall()

  claim @has_kept_checks(old self, now)

  contacts = @update_contacts(now)
  if @is_awaiting(now) { return News { contacts } }

  confirmation = @conclude_check()

  // A confirmation changes how an office counts only if it's a rise, and that office is missing.
  prove if @side == :below or are_all_released(old @ledger.accounts) {
    every office, account in @ledger.accounts {
      account.assumed_count() == (old @ledger.accounts)[office].assumed_count()
    }
  }

  prove released_sum(@ledger.accounts) == released_sum(old @ledger.accounts)
  prove are_all_released(@ledger.accounts) == are_all_released(old @ledger.accounts)
  prove is_any_hushed(@ledger.accounts) == is_any_hushed(old @ledger.accounts)
  proof totals_are_right(self)

  // A hushed office's count may be an hour old, so it's recalled before any withdrawal or grant.
  // Any check is dropped, or it could confirm a fall while that recall is still unanswered.
  if @ledger.totals.hushed > 0 and not @has_reason_to_hush() {
    @checks.clear()
    recall_all(edit @ledger, now)
    if @is_awaiting(now) { return News { contacts, confirmation } }
  }

  assumption = @rebalance(now)
  if @is_long_fall(now) and not @is_awaiting(now) { @hush_released(now) }
  News { contacts, confirmation, assumption }
}

// Grants, recalls or begins a check, once no answer is awaited. It may assume a crossing, or
// withdraw one.
fn Coordinator.rebalance(edit self, now: Duration) -> Alert? {
  proved require not is_waiting(@ledger.accounts, now, @timeout) and @has_told_who_is_lost(now)
  proved require if is_any_hushed(@ledger.accounts) {
    @is_assuming() and not is_on_side(assumed_sum(@ledger.accounts), @target, @side)
  }

  claim @has_told_who_is_lost(now)
  claim @has_dated_assumption(result, old @assumed_at, now)
  claim if is_any_hushed(old @ledger.accounts) { @is_assuming() }
  claim @has_acted(now) and @has_grounds_for(result, now)
  claim @has_checked_when_due(old @ledger.accounts, old @checks_begun)
  claim if are_all_released(old @ledger.accounts)
      and is_on_side(assumed_sum(old @ledger.accounts), @target, @side) {
    every account in @ledger.accounts { account.standing is :granted(_) }
  }

  claim @target == old @target and @timeout == old @timeout and @side == old @side
  claim are_new_orders_due(@ledger.accounts, old @ledger.accounts, now)
  claim is_assumption_announced(
    News { assumption: result },
    (old self).is_assuming(),
    @is_assuming(),
  )
  claim every office, account in @ledger.accounts {
    before = (old @ledger.accounts)[office]
    may_follow(account, before)
      and is_wait_kept(account, before, now)
      and account.is_lost == before.is_lost
      and account.is_left_out == before.is_left_out
      and (before.is_hushed or not account.is_hushed)
      and (account.held() == before.held()
        or is_on_side(assumed_sum(@ledger.accounts), @target, @side))
  }

  claim @has_kept_checks(old self, now)

  proof totals_are_right(self)
  reserve = room(@assumed_total(), @target, @side)
  if reserve >= 0 and not @is_worth_recalling(reserve) {
    grant_released(edit @ledger, now, @side, reserve)
    @checks.clear()
    return if @assumed_at.take() is not none { :withdrawn(@side.opposite()) } else { none }
  }

  if @ledger.totals.released == @ledger.accounts.size {
    @begin_check(now)
  } else if @ledger.totals.granted > 0 {
    recall_all(edit @ledger, now)
  }

  // A new recall isn't always awaited, since it may have taken the place of an overdue roll call.
  if reserve >= 0 or @is_awaiting(now) { return none }

  // There's nothing left to grant or to recall. The offices that can be reached go on reporting, so
  // this is looked at again until the others answer, or aren't needed.
  if @can_rise_without_the_missing() { @begin_check(now) }

  // That check may fail again and again, so it doesn't hold this alert back.
  if @is_assuming() { return none }
  @assumed_at = now
  :assumed(@side.opposite(), @unreachable_offices(now))
}

pub fn Coordinator.is_assuming(self) -> Bool { @assumed_at is not none }

// The worldwide total, if every office has used all that it may be holding.
pub fn Coordinator.assumed_total(self) -> Int { @ledger.totals.assumed_count }

// How far `total` can move toward the target without crossing it. It's negative if it has crossed.
fn room(total: Int, target: Target, side: Side) -> Int {
  match side {
    :below => target - 1 - total
    :above => total - target
  }
}

// ---- Recalls, and who is lost ----

// Whether some office needs an allowance, and the others may be holding far more than the reserve.
fn Coordinator.is_worth_recalling(self, reserve: Int) -> Bool {
  @ledger.totals.released > 0 and @ledger.totals.recallable > reserve * recall_ratio
}

fn recall_all(edit ledger: Ledger, now: Duration) {
  proved require every account in ledger.accounts {
    if account.standing is :recalled(_, _) { account.call is none and not account.is_hushed }
  }

  claim ledger.timeout == old ledger.timeout
  claim not is_any_hushed(ledger.accounts)
  claim every office, account in ledger.accounts {
    before = (old ledger.accounts)[office]
    may_follow(account, before)
      and account.held() == before.held()
      and account.is_lost == before.is_lost
      and account.is_left_out == before.is_left_out
      and account.serial == before.serial + if before.standing is :recalled(_, _) { 0 } else { 1 }
  }

  claim every office, account in ledger.accounts {
    account.standing is :recalled(_, _)
      and is_wait_kept(account, (old ledger.accounts)[office], now)
  }

  claim are_new_orders_due(ledger.accounts, old ledger.accounts, now)
  claim assumed_sum(ledger.accounts) == assumed_sum(old ledger.accounts)
    and released_sum(ledger.accounts) == 0

  ledger.edit_each((_, edit account) => account.recall(now))
}

fn Coordinator.is_awaiting(self, now: Duration) -> Bool {
  proved require @has_told_who_is_lost(now)
  claim result == is_waiting(@ledger.accounts, now, @timeout)

  @ledger.totals.awaited > 0
}

fn Coordinator.update_contacts(edit self, now: Duration) -> List<Alert> {
  claim is_contact_announced(result, old @ledger.accounts, @ledger.accounts)
  claim every office, account in @ledger.accounts {
    before = (old @ledger.accounts)[office]
    identical(account, Account { ..before, is_lost: is_overdue(before, now, @timeout) })
  }

  claim assumed_sum(@ledger.accounts) == assumed_sum(old @ledger.accounts)
  claim released_sum(@ledger.accounts) == released_sum(old @ledger.accounts)

  if not @ledger.may_have_contact_news(now) { return [] }

  timeout = @timeout
  var lines = List<Alert>()
  @ledger.edit_each((office, edit account) => {
    is_lost = account.is_unreachable(now, timeout)
    if is_lost == account.is_lost { return }

    account.is_lost = is_lost
    lines.push(if is_lost { :lost(office) } else { :back(office) })
  })

  lines
}

fn Coordinator.unreachable_offices(self, now: Duration) -> List<OfficeId> {
  claim lists_overdue(result, @ledger.accounts, now, @timeout)

  var offices = List<OfficeId>()
  for office, account in @ledger.accounts {
    if account.is_unreachable(now, @timeout) { offices.push(office) }
  }

  offices
}

// ---- Checks ----

fn Coordinator.can_rise_without_the_missing(self) -> Bool {
  claim result == (@side == :below and released_sum(@ledger.accounts) >= @target)

  @side == :below and @ledger.totals.released_count >= @target
}

fn Coordinator.begin_check(edit self, now: Duration) {
  answers: List<Answer> =
    @ledger.accounts.map(account => if account.is_released() { :awaited } else { :not_asked })
  @checks.retain(check => check.is_open())
  @checks.push(Check.new(@checks_begun, now, answers))
  @checks_begun += 1
  recall_all(edit @ledger, now)
}

// Changes sides if a check has shown a crossing.
fn Coordinator.conclude_check(edit self) -> Alert? {
  check = @checks[try find_latest_proof(@checks, @side, @target)]
  missing = leave_out_the_missing(edit @ledger, check)
  began = check.began
  @checks.clear()
  @side = @side.opposite()
  @assumed_at = none
  :confirmed(@side, began, missing)
}

fn find_latest_proof(checks: [Check], side: Side, target: Target) -> Size? {
  claim if result is some(at) {
    at < checks.size and checks[at].is_proof(side, target)
  } else {
    every check in checks { not check.is_proof(side, target) }
  }

  for at, check in reverse checks {
    if check.shows_crossing(side, target) { return at }
  }

  none
}

fn leave_out_the_missing(edit ledger: Ledger, check: Check) -> List<OfficeId> {
  require check.answers.size == ledger.accounts.size
  claim ledger.timeout == old ledger.timeout and ledger.accounts.size == (old ledger.accounts).size
  claim lists_missing(result, check, old ledger.accounts)
  claim every office, account in ledger.accounts {
    identical(account, Account { ..(old ledger.accounts)[office], is_left_out: result.has(office) })
  }

  var missing = List<OfficeId>()
  ledger.edit_each((office, edit account) => {
    account.is_left_out = check.answers[office] is not :given(_) and not account.is_released()
    if account.is_left_out { missing.push(office) }
  })

  missing
}

// ---- Grants ----

// Gives each office that has no allowance its share of the reserve.
fn grant_released(edit ledger: Ledger, now: Duration, side: Side, reserve: Int) {
  require reserve >= 0
  proved require every account in ledger.accounts { not account.is_hushed }
  claim ledger.timeout == old ledger.timeout
  claim every office, account in ledger.accounts {
    is_granted_if_released(account, (old ledger.accounts)[office], side)
  }

  claim are_new_orders_due(ledger.accounts, old ledger.accounts, now)
  claim toward(side, assumed_sum(ledger.accounts) - assumed_sum(old ledger.accounts)) <= reserve

  if ledger.totals.released == 0 { return }

  extras = shares.divide(reserve, ledger.accounts.map(account => account.pace), side)
  for office in 0..ledger.accounts.size {
    invariant toward(side, assumed_sum(ledger.accounts) - assumed_sum(old ledger.accounts))
      <= extras[..office].sum()

    if not ledger.accounts[office].is_released() { continue }

    var account = copy ledger.accounts[office]
    account.grant(now, side, extras[office])
    ledger.put(office, account)
  }
}

// ---- Hushes ----

fn Coordinator.is_long_fall(self, now: Duration) -> Bool {
  @side == :above and @assumed_at is some(since) and now - since >= long_fall
}

fn Coordinator.hush_released(edit self, now: Duration) {
  claim every office, account in @ledger.accounts {
    before = (old @ledger.accounts)[office]
    identical(account, Account {
      ..before,
      is_hushed: before.is_released(),
      next_send: account.next_send,
    })
  }

  claim are_new_orders_due(@ledger.accounts, old @ledger.accounts, now)
  claim assumed_sum(@ledger.accounts) == assumed_sum(old @ledger.accounts)

  if @ledger.totals.hushed == @ledger.totals.released { return }

  @ledger.edit_each((_, edit account) => account.hush(now))
}

// A crossing is still assumed, and the latest counts bear it out.
fn Coordinator.has_reason_to_hush(self) -> Bool {
  @is_assuming() and room(@assumed_total(), @target, @side) < 0
}
