// The interface for checking a stream, and the report that it ends with.

import ./discrepancy { Discrepancy }
import ./kind { Kind, Trailer }
import ./layout { Layout }
import ./soundness { are_all_in_place, is_sound_stream }
import ./tracker { Group, Tracker, accepts_just_the_sound, is_right_report }

pub data Report {
  // In the order that they closed, so each comes after those inside it.
  groups: List<Group>,
  // All of the stream's, in the order that they were found.
  discrepancies: List<Discrepancy>,
  // The layout's, from the outermost in, whether or not the stream had groups of them.
  level_names: List<Text>,
}

// A report was asked for a level that its layout lacks. An empty list would look like good news.
pub data UnknownLevel { name: Text }

pub UnknownLevel is Shown {
  fn text(self) -> LogLine { "the layout has no level named {@name}" }
}

pub fn Report.is_clean(self) -> Bool { @discrepancies.is_empty() }

pub fn Report.accepted(self, level: Str) -> List<Group> fails UnknownLevel {
  claim if @level_names.has(level) { succeeds } else { fails UnknownLevel { name: level } }
  claim if succeeds {
    every group: Group {
      copies(result, group)
        == if group.level == level and group.is_accepted() { copies(@groups, group) } else { 0 }
    }
  }

  if not @level_names.has(level) { fail UnknownLevel { name: level } }
  @groups.filter(group => group.level == level and group.is_accepted())
}

pub fn Report.rejected(self, level: Str) -> List<Group> fails UnknownLevel {
  claim if @level_names.has(level) { succeeds } else { fails UnknownLevel { name: level } }
  claim if succeeds {
    every group: Group {
      copies(result, group)
        == if group.level == level and not group.is_accepted() { copies(@groups, group) } else { 0 }
    }
  }

  if not @level_names.has(level) { fail UnknownLevel { name: level } }
  @groups.filter(group => group.level == level and not group.is_accepted())
}

spec fn copies(groups: [Group], group: Group) -> Int { groups.count(each => each == group) }

// Checks a stream a record at a time. It keeps the discrepancies, but no records or closed groups.
pub type Checker { tracker: Tracker }
  claim @tracker.is_between_records()

// For claims: the layout, the records that have been pushed, and the groups that were returned.
pub spec fn Checker.layout(self) -> Layout { @tracker.layout }
pub spec fn Checker.stream(self) -> [Kind] { @tracker.stream }
pub spec fn Checker.groups(self) -> [Group] { @tracker.closed }

pub fn Checker.new(take layout: Layout) -> Checker {
  claim result.stream().size == 0 and result.groups().size == 0
  claim identical(result.layout(), old layout)

  Checker { tracker: Tracker(layout) }
}

// Takes the next record, and returns the groups that it closes, from the innermost out.
pub fn Checker.push(edit self, kind: Kind) -> List<Group> {
  claim @stream() == (old self).stream() + [kind] and identical(@layout(), (old self).layout())
  claim @groups() == (old self).groups() + result
  claim accepts_just_the_sound(@layout(), @stream(), @groups())

  // That only speaks of the layout's levels and the records so far. This rules out any other group.
  claim every group in result { group.describes(@layout(), @stream()) }
  claim @discrepancies().is_empty() == are_all_in_place(@layout(), @stream())
  claim (old self).discrepancies().is_prefix_of(@discrepancies())

  @tracker.push(kind)
}

// Returns the position that the next record will have, counting from 0.
pub fn Checker.position(self) -> Size { @tracker.position }

// Returns those that have been found so far.
pub fn Checker.discrepancies(self) -> [Discrepancy] { @tracker.discrepancies }

// Returns the trailer that would be correct for the innermost open group, if it came next.
pub fn Checker.due_trailer(self) -> Trailer? { @tracker.due_trailer() }

// Ends the stream. The report has every discrepancy, but only the groups that were still open.
pub fn Checker.finish(take self) -> Report {
  claim every group in result.groups { not group.is_accepted() }
  claim is_right_report(
    (old self).layout(),
    (old self).stream(),
    (old self).groups() + result.groups,
    result.discrepancies,
  )
  claim result.is_clean() == is_sound_stream((old self).layout(), (old self).stream())
  claim (old self).discrepancies().is_prefix_of(result.discrepancies)
  claim result.level_names == (old self).layout().levels.map(level => level.name)

  var tracker = take @tracker
  groups = tracker.finish()
  level_names = tracker.layout.levels.map(level => level.name)
  Report { groups, discrepancies: tracker.discrepancies, level_names }
}
