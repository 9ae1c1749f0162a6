// The difference between a published series and a newer one.
import codec
import json { Json }
import sha256
import time { Date }
import ./daily { Day }

// `before` is none if the day had never been published.
pub data Change { date: Date, before: Day?, after: Day }
pub Change is Json { writes_null = true }

pub fn between(published: Map<Date, Day>, newer: [Day]) -> List<Change> {
  // Every day that differs in any way is listed.
  claim every day in newer {
    published.get(day.date) == day or any change in result { change.after == day }
  }

  // Only those are, and each with what it really was and what it becomes.
  claim every change in result {
    newer.has(change.after)
      and change.date == change.after.date
      and change.before == published.get(change.date)
      and change.before != change.after
  }

  // They keep their order, and none is listed twice.
  claim result.map(change => change.after) == newer.filter(day => published.get(day.date) != day)

  newer
    .filter(day => published.get(day.date) != day)
    .map(day => Change { date: day.date, before: published.get(day.date), after: day })
}

// A short text that differs for any other list of changes.
pub fn fingerprint(changes: [Change]) -> Text {
  var hash = sha256.Sha256.new()
  for change in changes { hash.add(json.encode(change)) }
  codec.hex(hash.digest())
}
