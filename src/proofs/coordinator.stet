// Why the coordinator's claims hold.
part of coordinator

// The ledger's totals answer each question as a look at every account would.
proof fn totals_are_right(coordinator: Coordinator) {
  spec totals = coordinator.ledger.totals
  spec accounts = coordinator.ledger.accounts
  claim totals.assumed_count == assumed_sum(accounts)
  claim (totals.released == accounts.size) == are_all_released(accounts)
  claim (totals.released > 0) == any account in accounts { account.is_released() }
  claim (totals.granted > 0) == any account in accounts { account.standing is :granted(_) }
  claim (totals.hushed > 0) == is_any_hushed(accounts)
  claim totals.granted > 0 or totals.recallable == 0
}
