// Why the cluster's claims hold.
part of cluster

// The coordinator's account is a safe picture of the office.
spec fn agree(office: Office, account: Account) -> Bool {
  office.serial <= account.serial
    and (office.allowance is none or office.allowance == account.held())
    and (not account.is_released() or office.serial == account.serial)
}

// Delivering the message now would leave its office and that office's account in agreement.
spec fn is_harmless(message: Message, offices: [Office], accounts: [Account]) -> Bool {
  id = message.office()
  id < offices.size and id < accounts.size and match message {
    :order(order) => is_order_harmless(order, offices[id], accounts[id])
    :report(report) => is_report_true(report, offices[id])
  }
}

// A grant that the office would still obey is on the books.
spec fn is_order_harmless(order: Order, office: Office, account: Account) -> Bool {
  order.serial <= account.serial
    and if order.serial > office.serial and order.instruction is :grant(allowance) {
      account.held() == allowance
    }
}

// The office holds nothing, unless it has obeyed a later order.
spec fn is_report_true(report: Report, office: Office) -> Bool {
  report.serial <= office.serial and if report.serial == office.serial { office.allowance is none }
}

proof fn quiet_total(cluster: Cluster) {
  claim if (every office in cluster.offices { office.allowance is not none }) {
    is_on_side(
      cluster.offices.sum(office => office.count),
      cluster.coordinator.target,
      cluster.coordinator.side,
    )
  }
}
