// Why the alarms' claims hold.
part of alarms

proof fn root_is_soonest(alarms: Alarms, node: Int) {
  require 1 <= node < alarms.nodes.size
  claim if alarms.nodes[node] is some(at) { is_due(alarms.nodes[1], at) }

  if node > 1 { root_is_soonest(alarms, node / 2) }
}

proof fn comes_from_an_office(alarms: Alarms, node: Int) {
  require 1 <= node < alarms.nodes.size
  claim any office in 0..alarms.offices() { alarms.alarm(office) == alarms.nodes[node] }
  decreases alarms.nodes.size - node

  if node < alarms.offices() {
    comes_from_an_office(alarms, 2 * node)
    comes_from_an_office(alarms, 2 * node + 1)
  }
}

// The first `done` nodes that were found have children, and those that are due were found too.
spec fn has_searched(alarms: Alarms, found: [Int], done: Int, now: Duration) -> Bool {
  done <= found.size and every at in 0..done {
    node = found[at]
    1 <= node < alarms.offices()
      and (not is_due(alarms.nodes[2 * node], now) or found.has(2 * node))
      and (not is_due(alarms.nodes[2 * node + 1], now) or found.has(2 * node + 1))
  }
}

proof fn search_is_complete(alarms: Alarms, found: [Int], done: Int, now: Duration, node: Int) {
  require 1 <= node < alarms.nodes.size and found.has(1)
  require done >= 0 and has_searched(alarms, found, done, now)
  require every at in done..found.size { found[at] >= alarms.offices() }
  claim if is_due(alarms.nodes[node], now) { found.has(node) }

  if node > 1 { search_is_complete(alarms, found, done, now, node / 2) }
}
