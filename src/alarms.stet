// An alarm for each office. Setting one, or finding those that are due, doesn't look at the rest.
import ./protocol { OfficeId }

part proofs/alarms

// A binary tree, in which the root is node 1, and node n has the sooner of nodes 2n and 2n + 1. The
// second half of the list is the offices' own alarms.
pub type Alarms { nodes: List<Duration?> }
  claim @nodes.size >= 2 and @nodes.size % 2 == 0
  claim every node in 1..@nodes.size / 2 { @nodes[node] == soonest_below(@nodes, node) }

pub fn sooner(a: Duration?, b: Duration?) -> Duration? {
  first = a else return b
  min(first, b else first)
}

fn soonest_below(nodes: [Duration?], node: Int) -> Duration? {
  sooner(nodes[2 * node], nodes[2 * node + 1])
}

pub fn is_due(alarm: Duration?, now: Duration) -> Bool { alarm is some(at) and at <= now }

pub spec fn Alarms.offices(self) -> Int { @nodes.size / 2 }

pub spec fn Alarms.alarm(self, office: Int) -> Duration? {
  if 0 <= office < @offices() { @nodes[@offices() + office] } else { none }
}

pub fn Alarms.of(alarms: List<Duration?>) -> Alarms {
  require alarms.size >= 1
  claim result.offices() == alarms.size
  claim every office, alarm in alarms { result.alarm(office) == alarm }

  var nodes: List<Duration?> = List.filled(alarms.size, none)
  nodes.extend(alarms)
  for node in reverse 1..alarms.size { nodes[node] = soonest_below(nodes, node) }
  Alarms { nodes }
}

pub fn Alarms.set(edit self, office: OfficeId, alarm: Duration?) {
  require office < @nodes.size / 2
  claim @offices() == (old self).offices()
  claim every other in 0..@offices() {
    @alarm(other) == if other == office { alarm } else { (old self).alarm(other) }
  }

  spec leaf = @nodes.size / 2 + office
  var node = @nodes.size / 2 + office, value = alarm
  while @nodes[node] != value {
    invariant every other in 1..@nodes.size / 2 {
      soonest_below(@nodes, other) == if other == node { value } else { @nodes[other] }
    }

    // The office's own alarm is set first, and then the nodes above it.
    invariant if node < @nodes.size / 2 {
      @nodes[leaf] == alarm
    } else {
      node == leaf and value == alarm
    }

    @nodes[node] = value
    if node == 1 { break }

    node /= 2
    value = soonest_below(@nodes, node)
  }
}

pub fn Alarms.soonest(self) -> Duration? {
  claim every office in 0..@offices() {
    if @alarm(office) is some(at) { is_due(result, at) }
  }

  claim any office in 0..@offices() { @alarm(office) == result }

  prove every node in 1..@nodes.size {
    if @nodes[node] is some(at) { is_due(@nodes[1], at) }
  } by {
    root_is_soonest(self, node)
  }

  proof comes_from_an_office(self, 1)
  @nodes[1]
}

// The offices whose alarms are due, lowest first.
pub fn Alarms.due(self, now: Duration) -> List<OfficeId> {
  claim is_ascending(result) and every office in result { office < @offices() }
  claim every office in 0..@offices() {
    if is_due(@alarm(office), now) { result.has(office) }
  }

  prove every node in 1..@nodes.size {
    if @nodes[node] is some(at) { is_due(@nodes[1], at) }
  } by {
    root_is_soonest(self, node)
  }

  if not is_due(@nodes[1], now) { return [] }

  // The search is breadth first, so it finds the nodes in order, and the offices' own come last.
  first_leaf = @nodes.size / 2
  var found: List<Int> = [1], done = 0
  while found.get(done) is some(node) and node < first_leaf {
    invariant is_ascending(found) and every each in found { 1 <= each < @nodes.size }
    invariant found[found.size - 1] <= if done == 0 { 1 } else { 2 * found[done - 1] + 1 }

    // No alarm that's due is missed, since every node above it is due too.
    invariant has_searched(self, found, done, now)

    if is_due(@nodes[2 * node], now) { found.push(2 * node) }
    if is_due(@nodes[2 * node + 1], now) { found.push(2 * node + 1) }
    done += 1
  }

  prove every node in first_leaf..@nodes.size {
    if is_due(@nodes[node], now) { found.has(node) }
  } by {
    search_is_complete(self, found, done, now, node)
  }

  found[done..].map(node => OfficeId(node - first_leaf))
}

pub spec fn is_ascending(numbers: [Int]) -> Bool {
  every later in 0..numbers.size {
    every at in 0..later { numbers[at] < numbers[later] }
  }
}
