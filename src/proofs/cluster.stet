// Why the cluster's claims hold.
part of cluster

// The coordinator's account is a safe picture of the office.
spec fn agree(office: Office, account: Account) -> Bool {
  office.serial <= account.serial
    and (office.allowance is none or office.allowance == account.held())
    and (if office.is_hushed { allows_for_hush(office, account) })
    and if account.standing is :released(span) {
      office.serial == account.serial and span == office.before_order
    }
}

// The coordinator either knows that the office may be hushed, or is recalling it.
spec fn allows_for_hush(office: Office, account: Account) -> Bool {
  if office.serial == account.serial {
    account.is_hushed
  } else {
    account.standing is :recalled(_, _)
  }
}

// Delivering the message now would leave its office and that office's account in agreement.
spec fn is_harmless(message: Message, offices: [Office], accounts: [Account]) -> Bool {
  id = message.office()
  id < offices.size and id < accounts.size and match message {
    :order(order) => is_order_harmless(order, offices[id], accounts[id])
    :hush(hush) => is_hush_harmless(hush, offices[id], accounts[id])
    :report(report) => is_report_true(report, offices[id])
    :roll_call(_) | :here(_) => true
  }
}

// A grant that the office would still obey is on the books.
spec fn is_order_harmless(order: Order, office: Office, account: Account) -> Bool {
  order.serial <= account.serial
    and if order.serial > office.serial and order.instruction is :grant(allowance) {
      account.held() == allowance
    }
}

// The hush has been overtaken, or else the coordinator allows for it.
spec fn is_hush_harmless(hush: Hush, office: Office, account: Account) -> Bool {
  hush.serial <= account.serial
    and (hush.serial < office.serial
      or (hush.serial == office.serial and allows_for_hush(office, account)))
}

// The office holds nothing, unless it has obeyed a later order.
spec fn is_report_true(report: Report, office: Office) -> Bool {
  report.serial <= office.serial
    and if report.serial == office.serial {
      office.allowance is none and report.span == office.before_order
    }
}

// The snapshot is of the moment when the check began, and no answer will contradict it.
spec fn is_faithful(
  check: Check,
  snapshot: Snapshot,
  offices: [Office],
  accounts: [Account],
) -> Bool {
  snapshot.at == check.began
    and snapshot.counts.size == check.answers.size == offices.size == accounts.size
    and every id, office in offices {
      will_testify(check.answers[id], office, accounts[id], snapshot.counts[id])
    }
}

// The span that the office has reported for the check, or will report, includes this count.
spec fn will_testify(answer: Answer, office: Office, account: Account, count: Int) -> Bool {
  count >= 0 and match answer {
    :not_asked => true
    :given(span) => span.has(count)
    :awaited => if office.serial == account.serial {
      office.before_order.has(count)
    } else {
      office.serial + 1 == account.serial and office.since_order.has(count)
    }
  }
}

// A check shows a crossing only if the total in its snapshot had crossed.
proof fn checks_are_sound(cluster: Cluster) {
  spec side = cluster.coordinator.side
  spec target = cluster.coordinator.target
  claim every check in cluster.coordinator.checks {
    if check.is_proof(side, target) {
      not is_on_side(cluster.snapshots[check.number].counts.sum(), target, side)
    }
  }
}
