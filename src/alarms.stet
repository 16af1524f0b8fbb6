// An alarm for each office. Setting one, or finding those that are due, doesn't look at the rest.
import ./protocol { OfficeId }

// A binary tree, in which the root is node 1, and node n has the sooner of nodes 2n and 2n + 1. The
// second half of the list is the offices' own alarms.
pub type Alarms { nodes: List<Duration?> }
  claim @nodes.size >= 2 and @nodes.size % 2 == 0
  claim every node in 1..@nodes.size / 2 { @nodes[node] == soonest_below(@nodes, node) }

pub fn sooner(a: Duration?, b: Duration?) -> Duration? {
  first = a else return b
  min(first, b else first)
}

fn soonest_below(nodes: [Duration?], node: Int) -> Duration? {
  sooner(nodes[2 * node], nodes[2 * node + 1])
}

pub fn is_due(alarm: Duration?, now: Duration) -> Bool { alarm is some(at) and at <= now }

pub fn Alarms.of(alarms: List<Duration?>) -> Alarms {
  require alarms.size >= 1

  var nodes: List<Duration?> = List.filled(alarms.size, none)
  nodes.extend(alarms)
  for node in reverse 1..alarms.size { nodes[node] = soonest_below(nodes, node) }
  Alarms { nodes }
}

pub fn Alarms.set(edit self, office: OfficeId, alarm: Duration?) {
  var node = @nodes.size / 2 + office, value = alarm
  while @nodes[node] != value {
    @nodes[node] = value
    if node == 1 { break }

    node /= 2
    value = soonest_below(@nodes, node)
  }
}

pub fn Alarms.soonest(self) -> Duration? { @nodes[1] }

// The offices whose alarms are due, lowest first.
pub fn Alarms.due(self, now: Duration) -> List<OfficeId> {
  if not is_due(@nodes[1], now) { return [] }

  // The search is breadth first, so it finds the nodes in order, and the offices' own come last.
  first_leaf = @nodes.size / 2
  var found: List<Int> = [1], done = 0
  while found.get(done) is some(node) and node < first_leaf {
    if is_due(@nodes[2 * node], now) { found.push(2 * node) }
    if is_due(@nodes[2 * node + 1], now) { found.push(2 * node + 1) }
    done += 1
  }

  found[done..].map(node => OfficeId(node - first_leaf))
}
