type OfficeCount = Int where 1 <= it <= 20

test "the alarms agree with a plain list" (offices: OfficeCount, changes: List<(u8, u8?)>) {
  var model: List<Duration?> = List.filled(offices, none)
  var alarms = Alarms.of(model)
  for (number, seconds) in changes {
    office = Int(number) % offices
    model[office] = seconds.map(count => Int(count) % 4 * 1s)
    alarms.set(office, model[office])

    expect alarms == Alarms.of(model)
    expect alarms.soonest() == model.filter_map(alarm => alarm).min()
    for now in [0s, 1s, 3s] {
      expect alarms.due(now)
        == List.filled_by(offices, id => OfficeId(id)).filter(id => (model[id] else 1h) <= now)
    }
  }
}
