// Why the cluster's claims hold.
part of cluster

// The coordinator's account is a safe picture of the office.
spec fn agree(office: Office, account: Account) -> Bool {
  office.serial <= account.serial
    and (office.allowance is none or office.allowance == account.held())
    and if account.standing is :released(span) {
      office.serial == account.serial and span == office.before_order
    }
}

// Delivering the message now would leave its office and that office's account in agreement.
spec fn is_harmless(message: Message, offices: [Office], accounts: [Account]) -> Bool {
  id = message.office()
  id < offices.size and id < accounts.size and match message {
    :order(order) => is_order_harmless(order, offices[id], accounts[id])
    :report(report) => is_report_true(report, offices[id])
  }
}

// A grant that the office would still obey is on the books.
spec fn is_order_harmless(order: Order, office: Office, account: Account) -> Bool {
  order.serial <= account.serial
    and if order.serial > office.serial and order.instruction is :grant(allowance) {
      account.held() == allowance
    }
}

// The office holds nothing, unless it has obeyed a later order.
spec fn is_report_true(report: Report, office: Office) -> Bool {
  report.serial <= office.serial
    and if report.serial == office.serial {
      office.allowance is none and report.span == office.before_order
    }
}

// The span that the office has reported for the check, or will report, includes this count.
spec fn will_testify(office: Office, account: Account, count: Int) -> Bool {
  if office.serial == account.serial {
    office.before_order.has(count)
  } else {
    office.serial + 1 == account.serial and office.since_order.has(count)
  }
}

// When every office has answered a check, the spans' far ends bound the total in the snapshot.
proof fn check_is_sound(cluster: Cluster) {
  spec accounts = cluster.coordinator.accounts
  claim if cluster.coordinator.check_began is not none and are_all_released(accounts) {
    farthest_sum(accounts, :below)
      <= cluster.snapshot.counts.sum()
      <= farthest_sum(accounts, :above)
  }
}
