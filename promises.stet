// What's proved of every report. None of this is compiled.

part of tracker

// Whether these are the right groups and discrepancies for a whole stream.
pub spec fn is_right_report(
  layout: Layout,
  stream: [Kind],
  groups: [Group],
  discrepancies: [Discrepancy],
) -> Bool {
  accepts_just_the_sound(layout, stream, groups)
    and (discrepancies.size == 0) == is_sound_stream(layout, stream)
    and are_reported_outward(groups)
    and (every group in groups {
      group.describes(layout, stream)
        and group.lists_those_inside(discrepancies)
        and group.is_reported_in(discrepancies)
    })
    and every at in 0..stream.size { is_accounted_for(stream, at, groups, discrepancies) }
}

// Whether a group has its header's number and its records' totals, whatever its
// verdict.
pub spec fn Group.describes(self, layout: Layout, stream: [Kind]) -> Bool {
  opaque

  if not (@start < stream.size and @start <= @end <= stream.size) { return false }
  has_trailer = @start < @end and is_trailer_of(stream[@end - 1], @level)
  number = if stream[@start] is :header(header) and header.level == @level {
    header.sequence
  } else {
    none
  }

  @sequence == number and any level in layout.levels {
    level.name == @level and are_totals(@totals, level, stream[@start..@end - Int(has_trailer)])
  }
}

// Whether the accepted groups are the stream's sound ones, no more and no fewer.
pub spec fn accepts_just_the_sound(layout: Layout, stream: [Kind], groups: [Group]) -> Bool {
  every depth in 0..layout.levels.size {
    every end in 1..=stream.size {
      every start in 0..end { is_judged_rightly(layout, stream, groups, depth, start, end) }
    }
  }
}

// Whether the records start..end are an accepted group at this depth just if they're a sound one.
pub spec fn is_judged_rightly(
  layout: Layout,
  stream: [Kind],
  groups: [Group],
  depth: Int,
  start: Int,
  end: Int,
) -> Bool {
  opaque

  0 <= start <= end <= stream.size
    and layout.levels.get(depth) is some(level)
    and has_accepted(groups, level.name, start, end)
      == is_sound_group(layout, depth, stream[start..end])
}

pub spec fn has_accepted(groups: [Group], level: Text, start: Int, end: Int) -> Bool {
  any group in groups {
    group.is_accepted() and group.level == level and group.start == start and group.end == end
  }
}

// Whether a group lists each of these that's after its first record and up to its last,
// at any depth.
pub spec fn Group.lists_those_inside(self, discrepancies: [Discrepancy]) -> Bool {
  every found in discrepancies {
    if @start < found.position < @end { @discrepancies.has(found) }
  }
}

// Whether each of a group's discrepancies is among these.
pub spec fn Group.is_reported_in(self, discrepancies: [Discrepancy]) -> Bool {
  every found in @discrepancies { discrepancies.has(found) }
}

// Whether each group is either before a later one, or is of another level, inside it and
// reported to it.
pub spec fn are_reported_outward(groups: [Group]) -> Bool {
  opaque

  every index, outer in groups {
    every earlier in 0..index {
      inner = groups[earlier]
      inner.end <= outer.start
        or (inner.level != outer.level
          and outer.start <= inner.start
          and inner.end <= outer.end
          and inner.is_reported_in(outer.discrepancies))
    }
  }
}

// Whether the record at this position is filler, in a group, or named by a discrepancy.
pub spec fn is_accounted_for(
  stream: [Kind],
  at: Int,
  groups: [Group],
  discrepancies: [Discrepancy],
) -> Bool {
  stream.get(at) is some(:filler)
    or groups.any(group => group.start <= at < group.end)
    or discrepancies.any(found => found.position == at)
}
