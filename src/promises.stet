// What must never go wrong with the daily values that are served and published. These go from the
// readings and the calibrations straight to a series, whatever the steps between.
part of daily

// The same water gives the same days, wherever the gauge stands and however often it's moved.
pub proof fn moving_a_gauge_changes_no_day(
  known: Evidence,
  readings: [Reading],
  moved: Timeline<Gauge>,
  on_moved_gauge: [Reading],
  range: DateRange,
  offset: UtcOffset,
) {
  require is_in_order(readings), on_moved_gauge.size == readings.size
  require every i, reading in readings {
    on_moved_gauge[i].at == reading.at
      and level_on(moved, on_moved_gauge[i]) == level_on(known.gauges, reading)
  }

  claim series(Evidence { ..known, gauges: moved }, on_moved_gauge, range, offset)
    == series(known, readings, range, offset)

  spec other = Evidence { ..known, gauges: moved }
  prove every date: Date {
    read_on(date, other, on_moved_gauge, offset) == read_on(date, known, readings, offset)
  } by {
    same_waters(date, known, readings, other, on_moved_gauge, offset)
  }

  prove every date: Date {
    samples.on(date, other, on_moved_gauge, offset) == samples.on(date, known, readings, offset)
  } by {
    samples.moving_a_gauge_changes_none(date, known, readings, moved, on_moved_gauge, offset)
  }
}

// A day never shows a rise or a fall that the water didn't make. Its corrected level is within any
// limits that its readings' are, and its samples' if it's covered, so still water stays still.
pub proof fn a_day_stays_within_its_readings(
  known: Evidence,
  readings: [Reading],
  range: DateRange,
  offset: UtcOffset,
  day: Day,
  low: Level,
  high: Level,
) {
  require is_in_order(readings), series(known, readings, range, offset).has(day)
  require every reading in readings {
    if is_on(day.date, reading, offset) and known.convert(reading) is some(water) {
      low <= water.corrected_level_m <= high
    }
  }

  require day.method == :plain or every sample in samples.on(day.date, known, readings, offset) {
    if sample.water is some(water) { low <= water.corrected_level_m <= high }
  }

  claim if day.corrected_level_m is some(level) { low <= level <= high }

  spec averaged = if day.method == :plain {
    read_on(day.date, known, readings, offset)
  } else {
    samples.on(day.date, known, readings, offset)
  }

  spec waters = averaged.map(each => each.water)
  prove has_levels_of(day, waters)
  if day.corrected_level_m is some(level) {
    prove every water in waters {
      low.units <= (water?.corrected_level_m.units else 0) <= high.units
    }

    sum_bounds(waters, water => water?.corrected_level_m.units else 0, low.units, high.units)
  }
}

// Nor does interpolating make one up. No day's level or peak is beyond all that was really read.
pub proof fn no_day_goes_beyond_what_was_read(
  known: Evidence,
  readings: [Reading],
  range: DateRange,
  offset: UtcOffset,
  day: Day,
  low: Level,
  high: Level,
) {
  require is_in_order(readings), series(known, readings, range, offset).has(day)
  require every reading in readings {
    if level_on(known.gauges, reading) is some(level) { low.units <= level <= high.units }
  }

  claim if day.level_m is some(level) { low <= level <= high }
  claim if day.peak_level_m is some(peak) { low <= peak <= high }

  spec own = read_on(day.date, known, readings, offset)
  spec sampled = samples.on(day.date, known, readings, offset)
  prove is_day_of(day, own, sampled)
  prove every each in own {
    if each.water is some(water) { low <= water.level_m <= high }
  }

  prove every each in sampled {
    if each.water is some(water) { low <= water.level_m <= high }
  } by {
    samples.stays_within_readings(known, readings, each.at, low, high)
  }

  spec waters = (if day.method == :plain { own } else { sampled }).map(each => each.water)
  prove has_levels_of(day, waters)
  if day.level_m is some(level) {
    sum_bounds(waters, water => water?.level_m.units else 0, low.units, high.units)
  }
}

// If nobody read the gauge between two moments, a day only uses a sample from that time if a
// hydrologist approved a gap that long. So none is used before the first reading, or after the
// last.
pub proof fn nothing_is_estimated_across_a_longer_gap(
  known: Evidence,
  readings: [Reading],
  range: DateRange,
  offset: UtcOffset,
  day: Day,
  sample: TimedWater,
  from: Moment,
  to: Moment,
) {
  require is_in_order(readings), series(known, readings, range, offset).has(day)
  require samples.on(day.date, known, readings, offset).has(sample), from < sample.at < to
  require every reading in readings { reading.at <= from or reading.at >= to }
  claim (day.method == :plain and sample.water is none)
    or (Instant.of(sample.at) is some(time)
      and known.interpolations.at(time) is some(approved)
      and to.micros() - from.micros() <= approved.max_gap_hours * 3_600_000_000)

  prove day.method == :plain or sample.water is not none
}

// Nobody can take an estimate for a day that was read.
pub proof fn a_day_without_readings_is_empty_or_marked(
  known: Evidence,
  readings: [Reading],
  range: DateRange,
  offset: UtcOffset,
  day: Day,
) {
  require is_in_order(readings), series(known, readings, range, offset).has(day)
  require every reading in readings { not is_on(day.date, reading, offset) }
  claim day.readings == 0
  claim day.method == :filled
    or (day.level_m is none
      and day.rise_m is none
      and day.corrected_level_m is none
      and day.peak_level_m is none
      and day.flow_m3s is none
      and day.is_flooded is none)

  spec own = read_on(day.date, known, readings, offset)
  prove own.size == 0
  prove is_day_of(day, own, samples.on(day.date, known, readings, offset))
}

// A day with no level never shows a rise.
pub proof fn no_day_has_a_rise_without_a_level(
  known: Evidence,
  readings: [Reading],
  range: DateRange,
  offset: UtcOffset,
  day: Day,
) {
  require is_in_order(readings), series(known, readings, range, offset).has(day)
  claim if day.level_m is none { day.rise_m is none }
}

// A reader who subtracts the levels of two dates in a row gets the rise that's shown, even if the
// two were asked for separately.
pub proof fn a_rise_is_the_difference_of_the_levels_shown(
  known: Evidence,
  readings: [Reading],
  range: DateRange,
  other_range: DateRange,
  offset: UtcOffset,
  day: Day,
  before: Day,
) {
  require is_in_order(readings), series(known, readings, range, offset).has(day)
  require series(known, readings, other_range, offset).has(before)
  require before.date.day_number() + 1 == day.date.day_number()
  claim has_rise_from(day, before)
}

// A request only loads part of a post's record. If that part reaches past each end of its dates and
// the day before them, or to the record's own end, each day is as the whole record gives it, with
// any other dates.
pub proof fn no_day_depends_on_the_dates_asked_for(
  known: Evidence,
  record: [Reading],
  first: Size,
  end: Size,
  range: DateRange,
  other_range: DateRange,
  offset: UtcOffset,
  day: Day,
  other: Day,
) {
  require is_in_order(record), first <= end <= record.size
  require first == 0 or (first < end and record[first].at < range.start(offset) - 24h)
  require end == record.size or (first < end and record[end - 1].at >= range.end(offset))
  require series(known, record[first..end], range, offset).has(day)
  require series(known, record, other_range, offset).has(other), other.date == day.date
  claim day == other

  prove range.from.day_number() <= day.date.day_number() <= range.to.day_number()

  same_day_by_itself(day.date, known, record, first, end, offset)
  same_day_by_itself(calendar.day_before(day.date), known, record, first, end, offset)
}

// A day has no flow if even one of its readings is outside the table of that reading's time.
pub proof fn no_day_has_a_flow_from_outside_a_table(
  known: Evidence,
  readings: [Reading],
  range: DateRange,
  offset: UtcOffset,
  day: Day,
  reading: Reading,
) {
  require is_in_order(readings), series(known, readings, range, offset).has(day)
  require readings.has(reading), is_on(day.date, reading, offset)
  claim if day.flow_m3s is not none {
    known.convert(reading) is some(water)
      and known.tables.at(reading.at) is some(table)
      and (if table.ends_at is some(end) { reading.at < end } else { true })
      and table.points[0].level_m
        <= water.corrected_level_m
        <= table.points[table.points.size - 1].level_m
  }

  what_counts(known, readings, range, offset, day)
  spec read = TimedWater { at: reading.at, water: known.convert(reading) }
  prove read_on(day.date, known, readings, offset).has(read)
}

// Nor has a covered day, if one of its samples is.
pub proof fn no_day_has_a_flow_from_a_sample_outside_a_table(
  known: Evidence,
  readings: [Reading],
  range: DateRange,
  offset: UtcOffset,
  day: Day,
  sample: TimedWater,
) {
  require is_in_order(readings), series(known, readings, range, offset).has(day)
  require day.method != :plain, samples.on(day.date, known, readings, offset).has(sample)
  claim if day.flow_m3s is not none {
    sample.water is some(water)
      and Instant.of(sample.at) is some(time)
      and known.tables.at(time) is some(table)
      and (if table.ends_at is some(end) { time < end } else { true })
      and table.points[0].level_m
        <= water.corrected_level_m
        <= table.points[table.points.size - 1].level_m
  }

  what_counts(known, readings, range, offset, day)
  prove sample.water == samples.at(known, readings, sample.at)
}

// No flood is missed or made up, whatever the tables and the corrections say.
pub proof fn a_day_is_flooded_if_the_water_reached_the_flood_level(
  known: Evidence,
  readings: [Reading],
  range: DateRange,
  offset: UtcOffset,
  day: Day,
) {
  require is_in_order(readings), series(known, readings, range, offset).has(day)
  claim (day.is_flooded == true)
    == ((any reading in readings {
      is_on(day.date, reading, offset) and is_at_flood_level(known, reading)
    })
      or (day.method != :plain and any sample in samples.on(day.date, known, readings, offset) {
        is_sample_at_flood_level(known, sample)
      }))

  what_counts(known, readings, range, offset, day)
  flooded_waters(day.date, known, readings, offset)
  prove every sample in samples.on(day.date, known, readings, offset) {
    (sample.water?.is_flooded == true) == is_sample_at_flood_level(known, sample)
  } by {
    prove sample.water == samples.at(known, readings, sample.at)
  }
}

// Nobody is told that the river was down on a day when a reading or the approved line was in flood,
// however that day was worked out.
pub proof fn no_day_is_dry_while_the_water_is_in_flood(
  known: Evidence,
  readings: [Reading],
  range: DateRange,
  offset: UtcOffset,
  day: Day,
) {
  require is_in_order(readings), series(known, readings, range, offset).has(day)
  require day.is_flooded == false
  claim every reading in readings {
    not (is_on(day.date, reading, offset) and is_at_flood_level(known, reading))
  }

  claim every sample in samples.on(day.date, known, readings, offset) {
    not is_sample_at_flood_level(known, sample)
  }

  a_day_is_flooded_if_the_water_reached_the_flood_level(known, readings, range, offset, day)
  spec sampled = samples.on(day.date, known, readings, offset)
  prove is_day_of(day, read_on(day.date, known, readings, offset), sampled)
}

// A flood's peak is only certain if each reading on its days has a level, and none is above it.
pub proof fn no_reading_is_above_a_certain_peak(
  known: Evidence,
  readings: [Reading],
  range: DateRange,
  offset: UtcOffset,
  flood: floods.Flood,
  reading: Reading,
) {
  require is_in_order(readings), floods.periods(series(known, readings, range, offset)).has(flood)
  require readings.has(reading)
  require flood.from.day_number()
    <= calendar.day_number_at(reading.at, offset)
    <= flood.to.day_number()
  claim if not flood.peak_may_be_higher {
    level_on(known.gauges, reading) is some(level) and level <= flood.peak_level_m.units
  }

  spec days = series(known, readings, range, offset)
  spec day = days[calendar.day_number_at(reading.at, offset) - range.from.day_number()]
  spec own = read_on(day.date, known, readings, offset)
  prove own.has(TimedWater { at: reading.at, water: known.convert(reading) })
  if not flood.peak_may_be_higher {
    prove day.level_m is not none
    prove known.convert(reading) is some(water)
      and day.peak_level_m is some(peak)
      and water.level_m <= peak
  }
}

spec fn is_at_flood_level(known: Evidence, reading: Reading) -> Bool {
  level_on(known.gauges, reading) is some(level)
    and known.flood_levels.at(reading.at) is some(flood)
    and level >= flood.level_m.units
}

spec fn is_sample_at_flood_level(known: Evidence, sample: TimedWater) -> Bool {
  sample.water is some(water)
    and Instant.of(sample.at) is some(time)
    and known.flood_levels.at(time) is some(flood)
    and water.level_m >= flood.level_m
}

// Where the water stood, in millimetres above the datum, if that gauge has a zero.
spec fn level_on(gauges: Timeline<Gauge>, reading: Reading) -> Int? {
  if gauges.at(reading.at)?.zero_m is some(zero) {
    zero.units + reading.height_m.units
  } else {
    none
  }
}

// A day's flood and its lack of a flow go by its readings, and by its samples unless it's plain.
proof fn what_counts(
  known: Evidence,
  readings: [Reading],
  range: DateRange,
  offset: UtcOffset,
  day: Day,
) {
  require is_in_order(readings), series(known, readings, range, offset).has(day)

  spec own = read_on(day.date, known, readings, offset)
  spec sampled = samples.on(day.date, known, readings, offset)
  claim if day.flow_m3s is not none {
    (every each in own { each.water?.estimate is some(:flow(_)) })
      and (day.method == :plain or every each in sampled { each.water?.estimate is some(:flow(_)) })
  }

  claim (day.is_flooded == true)
    == ((any each in own { each.water?.is_flooded == true })
      or (day.method != :plain and any each in sampled { each.water?.is_flooded == true }))

  prove is_day_of(day, own, sampled)
}

proof fn same_day_by_itself(
  date: Date,
  known: Evidence,
  record: [Reading],
  first: Size,
  end: Size,
  offset: UtcOffset,
) {
  require is_in_order(record), first <= end <= record.size
  require first == 0
    or (first < end and calendar.day_number_at(record[first].at, offset) < date.day_number())
  require end == record.size
    or (first < end and calendar.day_number_at(record[end - 1].at, offset) > date.day_number())
  claim day_by_itself(date, known, record[first..end], offset)
    == day_by_itself(date, known, record, offset)

  samples.times_rise(record)
  spec loaded = record[first..end]
  same_readings(date, record, first, end, offset)

  spec sampled = samples.on(date, known, loaded, offset)
  prove every hour, sample in sampled {
    sample == samples.on(date, known, record, offset)[hour]
  } by {
    samples.needs_only_the_nearest(known, record, first, end, sample.at)
  }
}

proof fn same_readings(date: Date, record: [Reading], first: Size, end: Size, offset: UtcOffset) {
  require first <= end <= record.size
  require every i, reading in record { first <= i < end or not is_on(date, reading, offset) }
  claim record[first..end].filter(reading => is_on(date, reading, offset))
    == record.filter(reading => is_on(date, reading, offset))

  if record.size > 0 {
    same_readings(
      date,
      record[..record.size - 1],
      min(first, record.size - 1),
      min(end, record.size - 1),
      offset,
    )
  }
}

proof fn same_waters(
  date: Date,
  known: Evidence,
  readings: [Reading],
  other: Evidence,
  others: [Reading],
  offset: UtcOffset,
) {
  require others.size == readings.size
  require every i, reading in readings {
    others[i].at == reading.at and other.convert(others[i]) == known.convert(reading)
  }

  claim read_on(date, other, others, offset) == read_on(date, known, readings, offset)

  if readings.size > 0 {
    same_waters(
      date,
      known,
      readings[..readings.size - 1],
      other,
      others[..others.size - 1],
      offset,
    )
  }
}

proof fn flooded_waters(date: Date, known: Evidence, readings: [Reading], offset: UtcOffset) {
  claim (any each in read_on(date, known, readings, offset) { each.water?.is_flooded == true })
    == any reading in readings {
      is_on(date, reading, offset) and is_at_flood_level(known, reading)
    }
}
