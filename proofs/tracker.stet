// What the tracker knows as it reads, and why it accepts exactly the sound groups.
//
// Each step of `push` claims `has_placed`, which says in the tracker's terms what one record does.
// The lemmas here go from that to the definitions in soundness.stet.

part of tracker

// Whether an open group of this level may have that record at that position, and stay open.
spec fn OpenGroup.may_have(self, level: Text, at: Int, kind: Kind) -> Bool {
  not is_trailer_of(kind, level) and if is_header_of(kind, level) { at == @start }
}

spec fn Tracker.innermost_level(self) -> Level { @layout.levels[max(@open.size - 1, 0)] }

// Those that the innermost open group has had so far, or the stream if none is open.
spec fn Tracker.innermost_records(self) -> [Kind] {
  @stream[(if @open.size == 0 { 0 } else { @open[@open.size - 1].start })..@position]
}

spec fn OpenGroup.fits(self, layout: Layout, depth: Int, stream: [Kind], position: Int) -> Bool {
  @start <= position <= stream.size
    and 0 <= depth < layout.levels.size
    and @tally_before.added == stream[..@start]
    and @tally_before.is_right(layout)
    and @start < stream.size
    and @has_header == is_header_of(stream[@start], layout.levels[depth].name)
    and @sequence == if @has_header and stream[@start] is :header(it) { it.sequence } else { none }
}

// Whether all the earlier discrepancies are kept, and the new ones are at this position.
pub spec fn only_added_at(position: Int, before: [Discrepancy], after: [Discrepancy]) -> Bool {
  before.is_prefix_of(after)
    and every index in before.size..after.size { after[index].position == position }
}

pub spec fn Tracker.is_between_records(self) -> Bool {
  @stream.size == @position and @is_caught_up() and @is_right()
}

// Whether nothing has been made of the record at `position` yet, except to close or open groups.
pub spec fn Tracker.is_caught_up(self) -> Bool {
  @has_closed_by(@position) and @knows_numbers(@position)
}

spec fn Tracker.has_closed_by(self, end: Int) -> Bool {
  every group in @closed {
    group.end <= end and group.lists_those_inside(@discrepancies)
  }
}

// Whether each run has the numbers of its own headers, among the records before `end`.
spec fn Tracker.knows_numbers(self, end: Int) -> Bool {
  has_numbers(@outermost, @layout.levels[0], @stream, 0, end) and every depth, group in @open {
    if depth + 1 < @layout.levels.size {
      has_numbers(group.children, @layout.levels[depth + 1], @stream, group.start, end)
    }
  }
}

spec fn has_numbers(run: Run, level: Level, stream: [Kind], start: Int, end: Int) -> Bool {
  opaque

  0 <= start <= end <= stream.size
    and run.remembers(level.numbering)
    and run.numbers == numbers_of(stream[start..end], level.name)
}

// Whether this record has just come, and no group has been opened for it.
spec fn Tracker.is_starting_on(self, kind: Kind) -> Bool {
  @is_reading(kind) and every group in @open { group.start < @position }
}

spec fn Tracker.is_reading(self, kind: Kind) -> Bool {
  @stream.size == @position + 1 and @stream[@position] == kind and @is_caught_up()
}

// Whether the record that's being read only has to be counted now.
spec fn Tracker.is_ready_to_count(self) -> Bool {
  @stream.size == @position + 1
    and @has_closed_by(@position + 1)
    and @knows_numbers(@position + 1)
    and (@open.size > 0 or is_accounted_for(@stream, @position, @closed, @discrepancies))
    and every depth, group in @open {
      group.may_have(@layout.levels[depth].name, @position, @stream[@position])
    }
}

// Whether the groups that both have at some depth are the same, and any further ones are new.
spec fn Tracker.keeps_groups_of(self, before: Tracker) -> Bool {
  every depth, group in @open {
    if depth < before.open.size { @shares(before, depth) } else { group.start == before.position }
  }
}

spec fn Tracker.shares(self, before: Tracker, depth: Int) -> Bool {
  0 <= depth < min(@open.size, before.open.size)
    and @open[depth].start == before.open[depth].start
    and @open[depth].first_discrepancy == before.open[depth].first_discrepancy
}

// Whether the group at this depth is open, began there, and has had no discrepancy.
spec fn Tracker.has_clean(self, depth: Int, start: Int) -> Bool {
  0 <= depth < @open.size
    and @open[depth].start == start
    and @open[depth].first_discrepancy == @discrepancies.size
}

// Whether the next group further in may have this number.
spec fn Tracker.expects(self, number: Int) -> Bool {
  @layout.levels.get(@open.size) is some(level)
    and is_in_sequence(level.numbering, numbers_of(@innermost_records(), level.name), number)
}

spec fn Tracker.admits(self, kind: Kind) -> Bool {
  may_come_next(@layout, @open.size - 1, @innermost_records(), kind)
}

// Whether `before` became this by taking in one record and closing these groups.
spec fn Tracker.has_placed(self, before: Tracker, kind: Kind, closed: [Group]) -> Bool {
  at = before.position
  innermost = before.open.size - 1
  is_quiet = @discrepancies.size == before.discrepancies.size
  ends_well = is_quiet
    and kind is :trailer(_)
    and innermost >= 0
    and before.has_clean(innermost, before.open[innermost].start)

  (if innermost < 0 or before.open[innermost].has_header { is_quiet == before.admits(kind) })
    and (if is_quiet {
      @open.size == before.open.size + Int(kind is :header(_)) - Int(kind is :trailer(_))
        and @keeps_groups_of(before)
    })
    and (every depth, group in @open { group.start == at or @shares(before, depth) })
    and (every depth in 0..@layout.levels.size {
      opens(@layout, depth, kind) == @has_clean(depth, at)
        and if @has_clean(depth, at) { @open.size == depth + 1 }
    })
    and (if ends_well { closed.size > 0 })
    and every group in closed {
      group.is_accepted() == ends_well
        and if ends_well {
          group.level == before.innermost_level().name
            and group.start == before.open[innermost].start
            and group.end == at + 1
        }
    }
}

// Whether every verdict so far is the one that soundness.stet gives, and so is each that's pending.
pub spec fn Tracker.is_right(self) -> Bool {
  opaque

  @tracks_stream()
    and accepts_just_the_sound(@layout, @stream, @closed)
    and every depth in 0..@layout.levels.size {
      every start in 0..@position { @tracks(depth, start) }
    }
}

spec fn Tracker.tracks_stream(self) -> Bool {
  (@discrepancies.size == 0) == are_all_in_place(@layout, @stream)
    and if @discrepancies.size == 0 { still_open(@stream) == @open.size }
}

// Whether a group is open and clean from there just if the records since are a sound beginning.
spec fn Tracker.tracks(self, depth: Int, start: Int) -> Bool {
  opaque

  if not (0 <= start <= @stream.size) { return false }
  kinds = @stream[start..]
  @has_clean(depth, start) == (begins_soundly(@layout, depth, kinds) and still_open(kinds) > 0)
    and if @has_clean(depth, start) { depth + still_open(kinds) == @open.size }
}

spec fn is_step(before: Tracker, kind: Kind, after: Tracker, closed: [Group]) -> Bool {
  before.stream.size == before.position
    and after.stream == before.stream + [kind]
    and after.position == before.position + 1
    and identical(after.layout, before.layout)
    and after.closed == before.closed + closed
    and after.discrepancies.size >= before.discrepancies.size
    and after.has_placed(before, kind, closed)
}

proof fn numbers_skip(run: Run, level: Level, stream: [Kind], start: Int, end: Int) {
  about has_numbers(run, level, stream, start, end)

  require has_numbers(run, level, stream, start, end)
  require end < stream.size and number_of(stream[end], level.name).size == 0

  claim has_numbers(run, level, stream, start, end + 1)
}

proof fn step_is_right(before: Tracker, kind: Kind, after: Tracker, closed: [Group]) {
  require is_step(before, kind, after, closed) and before.is_right()
  require before.has_closed_by(before.position)

  claim after.is_right()

  step_tracks_stream(before, kind, after, closed)
  prove every depth in 0..after.layout.levels.size {
    every start in 0..after.position { after.tracks(depth, start) }
  } by {
    step_tracks(before, kind, after, closed, depth, start)
  }

  step_accepts(before, kind, after, closed)
}

proof fn step_accepts(before: Tracker, kind: Kind, after: Tracker, closed: [Group]) {
  require is_step(before, kind, after, closed) and before.is_right()
  require before.has_closed_by(before.position)

  claim accepts_just_the_sound(after.layout, after.stream, after.closed)

  prove every depth in 0..after.layout.levels.size {
    every end in 1..=after.stream.size {
      every start in 0..end {
        is_judged_rightly(after.layout, after.stream, after.closed, depth, start, end)
      }
    }
  } by {
    if end == after.stream.size {
      step_accepts_new(before, kind, after, closed, depth, start)
    } else {
      prove is_judged_rightly(before.layout, before.stream, before.closed, depth, start, end)
    }
  }
}

proof fn step_accepts_new(
  before: Tracker,
  kind: Kind,
  after: Tracker,
  closed: [Group],
  depth: Int,
  start: Int,
) {
  require is_step(before, kind, after, closed) and before.has_closed_by(before.position)
  require 0 <= depth < before.layout.levels.size and 0 <= start <= before.position
  require start == before.position or before.tracks(depth, start)

  claim is_judged_rightly(after.layout, after.stream, after.closed, depth, start, after.stream.size)

  step_begins_soundly(before, kind, after, closed, depth, start)
  ends_well = after.discrepancies.size == before.discrepancies.size
    and kind is :trailer(_)
    and depth == before.open.size - 1
    and before.has_clean(depth, start)

  // A sound group ends here just if this is the right trailer for a clean innermost group.
  prove is_sound_group(after.layout, depth, after.stream[start..after.stream.size]) == ends_well
  prove if ends_well {
    closed.size > 0 and after.closed[before.closed.size] == closed[0]
  }
}

proof fn step_tracks(
  before: Tracker,
  kind: Kind,
  after: Tracker,
  closed: [Group],
  depth: Int,
  start: Int,
) {
  require is_step(before, kind, after, closed)
  require 0 <= depth < before.layout.levels.size and 0 <= start <= before.position
  require start == before.position or before.tracks(depth, start)

  claim after.tracks(depth, start)

  step_begins_soundly(before, kind, after, closed, depth, start)
}

// A sound beginning stays sound just if the tracker reports nothing.
proof fn step_begins_soundly(
  before: Tracker,
  kind: Kind,
  after: Tracker,
  closed: [Group],
  depth: Int,
  start: Int,
) {
  require is_step(before, kind, after, closed)
  require 0 <= depth < before.layout.levels.size and 0 <= start <= before.position
  require start == before.position or before.tracks(depth, start)

  claim begins_soundly(after.layout, depth, after.stream[start..])
    == if start == before.position {
      opens(after.layout, depth, kind)
    } else {
      before.has_clean(depth, start) and after.discrepancies.size == before.discrepancies.size
    }

  claim still_open(after.stream[start..])
    == still_open(before.stream[start..]) + Int(kind is :header(_)) - Int(kind is :trailer(_))

  if start < before.position and before.has_clean(depth, start) {
    before.admits_what_is_in_place(start, kind)
  }
}

proof fn step_tracks_stream(before: Tracker, kind: Kind, after: Tracker, closed: [Group]) {
  require is_step(before, kind, after, closed) and before.tracks_stream()

  claim after.tracks_stream()

  if before.discrepancies.size == 0 { before.admits_what_is_in_place(0, kind) }
}

// The innermost open group began at the last header of its level, so it's the one that's judged.
proof fn Tracker.admits_what_is_in_place(self, start: Int, kind: Kind) {
  require @stream.size == @position and 0 <= start
  require if @open.last() is some(group) {
    group.has_header and start <= group.start
  } else {
    start == 0
  }

  claim is_in_place(@layout, @open.size - 1, @stream[start..], kind) == @admits(kind)
}
