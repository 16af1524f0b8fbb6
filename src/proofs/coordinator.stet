// Why the coordinator's claims hold.
part of coordinator

// The ledger's totals answer each question as a look at every account would.
proof fn totals_are_right(coordinator: Coordinator) {
  spec totals = coordinator.ledger.totals
  spec accounts = coordinator.ledger.accounts
  claim totals.assumed_count == assumed_sum(accounts)
  claim (totals.released == accounts.size) == are_all_released(accounts)
  claim (totals.released > 0) == any account in accounts { account.is_released() }
  claim (totals.granted > 0) == any account in accounts { account.standing is :granted(_) }
  claim (totals.hushed > 0) == is_any_hushed(accounts)
  claim totals.granted > 0 or totals.recallable == 0
}

// A confirmation changes how an office counts only if it's a rise, and that office is missing.
proof fn confirmation_keeps_counts(after: Coordinator, before: Coordinator) {
  spec accounts = after.ledger.accounts
  spec earlier = before.ledger.accounts

  require accounts.size == earlier.size and every office, account in accounts {
    account.standing == earlier[office].standing
      and account.count == earlier[office].count
      and account.is_hushed == earlier[office].is_hushed
      and if after.side == :below or are_all_released(earlier) {
        account.is_left_out == earlier[office].is_left_out
      }
  }

  claim if after.side == :below or are_all_released(earlier) {
    every office, account in accounts { account.assumed_count() == earlier[office].assumed_count() }
  }

  claim released_sum(accounts) == released_sum(earlier)
  claim are_all_released(accounts) == are_all_released(earlier)
  claim is_any_hushed(accounts) == is_any_hushed(earlier)
}
