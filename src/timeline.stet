// Things that each apply from their own date until the next one's.
import ./units { Instant }

pub trait Dated { start(self) -> Instant uses nothing }

pub data Timeline<T: Dated> { entries: List<T> = [] }
  where every i in 1..entries.size { entries[i - 1].start() < entries[i].start() }

// Returns the latest entry that has started by `time`.
pub fn Timeline.at<T: Dated>(self, time: Instant) -> read T? {
  claim (result is none) == every entry in @entries { entry.start() > time }
  claim if result is some(found) { found.start() <= time }
  claim if result is some(found) {
    any i in 0..@entries.size { @applies(i, time) and identical(found, @entries[i]) }
  }

  claim every i in 0..@entries.size {
    if @applies(i, time) { result is some(found) and identical(found, @entries[i]) }
  }

  started = @entries.partition_point(entry => entry.start() <= time)
  if started == 0 { none } else { @entries[started - 1] }
}

// Whether the entry at `index` has started by `time`, and no later one has.
pub spec fn Timeline.applies<T: Dated>(self, index: Int, time: Instant) -> Bool {
  0 <= index < @entries.size
    and @entries[index].start() <= time
    and every later in index + 1..@entries.size { @entries[later].start() > time }
}
