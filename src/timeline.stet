// Every change of a run, in the order that they happen. Groups at one instant come in the order
// given, and before a made-up change at that instant.
import ./bookings { Change, Stream }
import ./group { Group }

pub type Timeline {
  groups: List<Group>,  // In order of time.
  groups_done: Int = 0,
  stream: Stream,
  made_up: Change?,  // The next from the stream.
}

pub fn Timeline.new(groups: [Group], take stream: Stream) -> Timeline {
  made_up = stream.next()
  Timeline { groups: groups.sorted_by(group => group.at), stream, made_up }
}

pub fn Timeline.is_group_next(self) -> Bool {
  @groups.get(@groups_done) is some(group) and group.at <= (@made_up?.at else group.at)
}

pub Timeline is Iterator {
  fn next(edit self) -> Change? {
    if not @is_group_next() { return replace(edit @made_up, @stream.next()) }

    @groups_done += 1
    @groups[@groups_done - 1]
  }
}
