// Tracks the open groups of a stream, and gives each one its verdict as it closes.
//
// A header always starts a new group, whatever state earlier damage has left, and that group is
// judged only by what's found from there on. That's what keeps siblings apart.

import ./amount { Amount }
import ./discrepancy { Discrepancy, OutOfSequence, Owner, Problem, SequenceMismatch }
import ./figures
import ./kind { Figure, Header, Kind, Trailer }
import ./layout { Layout, Level }
import ./meaning { are_totals, is_balanced, is_header_of, is_right_trailer, is_trailer_of }
import ./sequence { Run }
import ./tally { Tally }

// A group that has closed. Its records are those at the positions start..end of the stream.
pub type Group {
  pub readonly level: Text,
  // Its header's number.
  pub readonly sequence: Int?,
  pub readonly start: Size,
  pub readonly end: Size,
  // What its trailer should state, in the order of the level's controls.
  pub readonly totals: List<Figure>,
  // Its own, and those of every group inside it.
  pub readonly discrepancies: List<Discrepancy>,
}
  // A group is never charged with what was found before it began or after it ended.
  claim every found in @discrepancies { @start <= found.position <= @end }

pub Group is Equal

pub fn Group.is_accepted(self) -> Bool { @discrepancies.is_empty() }

// For claims: whether a group is either rejected, or balanced in this stream.
pub spec fn Group.is_rejected_or_balanced(self, layout: Layout, stream: [Kind]) -> Bool {
  not @is_accepted() or any level in layout.levels {
    level.name == @level and is_balanced(stream, @start, @end, level)
  }
}

// For claims: whether a group has its header's number and its records' totals, whatever its
// verdict.
pub spec fn Group.describes(self, layout: Layout, stream: [Kind]) -> Bool {
  opaque

  if not (@start < stream.size and @start <= @end <= stream.size) { return false }
  has_trailer = @start < @end and is_trailer_of(stream[@end - 1], @level)
  number = if stream[@start] is :header(header) and header.level == @level {
    header.sequence
  } else {
    none
  }

  @sequence == number and any level in layout.levels {
    level.name == @level and are_totals(@totals, level, stream[@start..@end - Int(has_trailer)])
  }
}

// For claims: whether a group lists each of these that's after its first record and up to its last,
// at any depth.
pub spec fn Group.lists_those_inside(self, discrepancies: [Discrepancy]) -> Bool {
  every found in discrepancies {
    if @start < found.position < @end { @discrepancies.has(found) }
  }
}

// For claims: whether each of a group's discrepancies is among these.
pub spec fn Group.is_reported_in(self, discrepancies: [Discrepancy]) -> Bool {
  every found in @discrepancies { discrepancies.has(found) }
}

// For claims: whether each group is either before a later one, or inside it and reported to it.
pub spec fn are_reported_outward(groups: [Group]) -> Bool {
  opaque

  every index, outer in groups {
    every earlier in 0..index {
      inner = groups[earlier]
      inner.end <= outer.start
        or (outer.start <= inner.start
          and inner.end <= outer.end
          and inner.is_reported_in(outer.discrepancies))
    }
  }
}

// For claims: whether the record at this position is filler, in a group, or named by a discrepancy.
pub spec fn is_accounted_for(
  stream: [Kind],
  at: Int,
  groups: [Group],
  discrepancies: [Discrepancy],
) -> Bool {
  stream.get(at) is some(:filler)
    or groups.any(group => group.start <= at < group.end)
    or discrepancies.any(found => found.position == at)
}

// Returns what the records add up to for one of the level's controls.
pub fn Group.total(self, control_name: Str) -> Amount? {
  @totals.first_where(total => total.name == control_name)?.value
}

type OpenGroup {
  start: Size,
  has_header: Bool,
  sequence: Int?,
  children: Run = Run(),
  tally_before: Tally,
  // Every discrepancy from this one on was found inside the group.
  first_discrepancy: Size,
}

pub type Tracker {
  pub readonly layout: Layout,
  // That of the record which is being read, or else of the next one.
  pub readonly position: Size = 0,
  tally: Tally,
  // A group's index here is its depth.
  open: List<OpenGroup> = [],
  outermost: Run = Run(),
  pub readonly discrepancies: List<Discrepancy> = [],
  // For claims: every record so far, including one that's being read.
  pub readonly stream: ProofOnly<List<Kind>> = proof_only([]),
  // For claims: the groups that have closed, in that order.
  pub readonly closed: ProofOnly<List<Group>> = proof_only([]),
}
  claim @position <= @stream.size and @tally.added == @stream[..@position]
  claim @tally.is_right(@layout)
  claim @open.size <= @layout.levels.size
  claim every depth, group in @open { group.fits(@layout, depth, @stream, @position) }
  claim every group in @open { group.first_discrepancy <= @discrepancies.size }
  claim every group in @open {
    group.has_header or group.first_discrepancy < @discrepancies.size
  }
  claim every found in @discrepancies { found.position <= @position }
  claim every group in @open {
    every index, found in @discrepancies {
      if index < group.first_discrepancy {
        found.position <= group.start
      } else {
        found.position >= group.start
      }
    }
  }
  claim every depth, inner in @open {
    every outer in 0..depth {
      @open[outer].start <= inner.start
        and @open[outer].first_discrepancy <= inner.first_discrepancy
    }
  }
  claim every inner in @closed {
    every outer in @open {
      inner.end <= outer.start
        or (outer.start <= inner.start
          and inner.is_reported_in(@discrepancies[outer.first_discrepancy..]))
    }
  }
  claim every group in @closed { group.is_reported_in(@discrepancies) }
  claim are_reported_outward(@closed)
  claim every group in @closed { group.describes(@layout, @stream) }
  claim every depth, group in @open {
    every at in group.start..@position {
      group.may_have(@layout.levels[depth].name, at, @stream[at])
    }
  }
  claim every at in 0..@position {
    is_accounted_for(@stream, at, @closed, @discrepancies)
      or (@open.size > 0 and @open[0].start <= at)
  }

// Whether an open group of this level may have that record at that position, and stay open.
spec fn OpenGroup.may_have(self, level: Text, at: Int, kind: Kind) -> Bool {
  not is_trailer_of(kind, level) and if is_header_of(kind, level) { at == @start }
}

// Whether each open group may have the record that's being read.
spec fn Tracker.has_made_room(self) -> Bool {
  @position < @stream.size and every depth, group in @open {
    group.may_have(@layout.levels[depth].name, @position, @stream[@position])
  }
}

proof fn Group.describes_longer(self, layout: Layout, stream: [Kind], next: Kind) {
  require @describes(layout, stream)

  claim @describes(layout, stream + [next])
}

// Whether the record at `position` is in none of the closed groups, and none lacks a discrepancy.
pub spec fn Tracker.is_past_closed(self) -> Bool {
  every group in @closed {
    group.end <= @position and group.lists_those_inside(@discrepancies)
  }
}

spec fn Tracker.innermost_level(self) -> Level { @layout.levels[max(@open.size - 1, 0)] }

// Those that the innermost open group has had so far, or the stream if none is open.
spec fn Tracker.innermost_records(self) -> [Kind] {
  @stream[(if @open.size == 0 { 0 } else { @open[@open.size - 1].start })..@position]
}

spec fn OpenGroup.fits(self, layout: Layout, depth: Int, stream: [Kind], position: Int) -> Bool {
  @start <= position <= stream.size
    and 0 <= depth < layout.levels.size
    and @tally_before.added == stream[..@start]
    and @tally_before.is_right(layout)
    and @start < stream.size
    and @has_header == is_header_of(stream[@start], layout.levels[depth].name)
    and @sequence == if @has_header and stream[@start] is :header(it) { it.sequence } else { none }
}

// Whether all the earlier discrepancies are kept, and the new ones are at this position.
pub spec fn only_added_at(position: Int, before: [Discrepancy], after: [Discrepancy]) -> Bool {
  before.is_prefix_of(after)
    and every index in before.size..after.size { after[index].position == position }
}

pub fn Tracker.new(take layout: Layout) -> Tracker { Tracker { tally: Tally(layout), layout } }

// Returns the groups that the record closes.
pub fn Tracker.push(edit self, kind: Kind) -> List<Group> {
  proved require @stream.size == @position and @is_past_closed()

  claim @is_past_closed() and @closed == old @closed + result
  claim @stream == old @stream + [kind] and @stream.size == @position
  claim identical(@layout, old @layout)
  claim every group in result { group.is_rejected_or_balanced(@layout, @stream) }
  claim only_added_at(old @position, old @discrepancies, @discrepancies)

  prove every group in @closed { group.describes(@layout, @stream + [kind]) } by {
    group.describes_longer(@layout, @stream, kind)
  }

  @stream = proof_only(@stream + [kind])
  var closed = List<Group>()
  match kind {
    :header(header) => closed = @push_header(header)
    :trailer(trailer) => closed = @push_trailer(trailer)
    :detail(_) => while @open.is_empty() or not @layout.holds_details(@open.size - 1) {
      @open_without_header()
    }
    :unreadable(reason) => @report(:unreadable(reason))
    :filler => {}
  }

  for amount in kind.amounts() {
    if not @layout.amount_names.has(amount.name) { @report(:unknown_amount(amount.name)) }
  }

  @tally.add(@layout, kind)
  @position += 1
  closed
}

// Returns the groups that were still open.
pub fn Tracker.finish(edit self) -> List<Group> {
  proved require @is_past_closed()

  claim @is_past_closed() and @closed == old @closed + result
  claim every group in result { not group.is_accepted() }
  claim only_added_at(old @position, old @discrepancies, @discrepancies)
  claim every at in 0..@position { is_accounted_for(@stream, at, @closed, @discrepancies) }

  closed = @cut_off(0)
  if @tally.records == 0 { @report(:empty) }
  closed
}

pub fn Tracker.due_trailer(self) -> Trailer? {
  group = try @open.last()
  level = @layout.levels[@open.size - 1]
  sequence = if level.repeats_sequence { group.sequence } else { none }
  Trailer { level: level.name, sequence, figures: @totals() }
}

fn Tracker.push_header(edit self, header: Header) -> List<Group> {
  proved require @stream.size == @position + 1 and @stream[@position] == :header(header)
  proved require @is_past_closed()

  claim @is_past_closed() and @closed == old @closed + result
  claim every group in result { not group.is_accepted() }
  claim only_added_at(@position, old @discrepancies, @discrepancies)
  claim @has_made_room()
  claim @open.size > 0 or is_accounted_for(@stream, @position, @closed, @discrepancies)

  depth = @find_depth(header.level) else return []
  closed = @cut_off(depth)
  @open_up_to(depth)
  @open_with_header(header)
  closed
}

// Opens the next level in, which is this header's.
fn Tracker.open_with_header(edit self, header: Header) {
  proved require @stream.size == @position + 1 and @stream[@position] == :header(header)
  proved require @open.size < @layout.levels.size
    and @layout.levels[@open.size].name == header.level
  proved require @is_past_closed()

  claim @open.size == old @open.size + 1 and @is_past_closed() and @has_made_room()
  claim only_added_at(@position, old @discrepancies, @discrepancies)

  // The order matters: a break in the run is the parent's, and a lack of a number is the group's.
  if header.sequence is some(sequence) { @check_order(sequence) }
  @open.push(@new_group(has_header: true, sequence: header.sequence))
  if header.sequence is none and @layout.levels[@open.size - 1].numbering is not :unchecked {
    @report(:missing_sequence)
  }
}

fn Tracker.push_trailer(edit self, trailer: Trailer) -> List<Group> {
  proved require @stream.size == @position + 1 and @stream[@position] == :trailer(trailer)
  proved require @is_past_closed()

  claim @closed == old @closed + result
  claim every group in result { group.is_rejected_or_balanced(@layout, @stream) }
  claim every group in @closed {
    group.end <= @position + 1 and group.lists_those_inside(@discrepancies)
  }

  claim only_added_at(@position, old @discrepancies, @discrepancies)
  claim @has_made_room() and is_accounted_for(@stream, @position, @closed, @discrepancies)

  depth = @find_depth(trailer.level) else return []
  var closed = @cut_off(depth + 1)
  @open_up_to(depth + 1)
  closed.push(@close_with_trailer(trailer))
  closed
}

// Closes the innermost open group, whose trailer this is.
fn Tracker.close_with_trailer(edit self, trailer: Trailer) -> Group {
  proved require @stream.size == @position + 1 and @stream[@position] == :trailer(trailer)
  proved require @open.size > 0 and @innermost_level().name == trailer.level
  proved require @is_past_closed()

  claim @closed == old @closed + [result] and @has_made_room()
  claim result.is_rejected_or_balanced(@layout, @stream) and result.start <= @position < result.end
  claim every group in @closed {
    group.end <= @position + 1 and group.lists_those_inside(@discrepancies)
  }

  claim only_added_at(@position, old @discrepancies, @discrepancies)

  spec depth = @open.size - 1
  spec innermost = @open[depth]
  prove innermost.fits(@layout, depth, @stream, @position)
  totals = @check_trailer(trailer)
  group = @close_group(totals, end: @position + 1)
  prove if group.is_accepted() { innermost.has_header and innermost.start < @position }
  prove if group.is_accepted() {
    is_right_trailer(@layout.levels[depth], @stream[group.start..@position], trailer)
  }

  prove if group.is_accepted() {
    is_balanced(@stream, group.start, group.end, @layout.levels[depth])
  }

  group
}

// Checks the trailer of the innermost open group, and returns the totals that it should state.
fn Tracker.check_trailer(edit self, trailer: Trailer) -> List<Figure> {
  proved require @open.size > 0 and @is_past_closed()

  spec innermost = (old @open)[old @open.size - 1]
  claim @is_past_closed() and are_totals(result, @innermost_level(), @innermost_records())
  claim only_added_at(@position, old @discrepancies, @discrepancies)
  claim if innermost.has_header and innermost.start < @position {
    (@discrepancies.size == old @discrepancies.size)
      == is_right_trailer(@innermost_level(), @innermost_records(), trailer)
  }

  @check_repeated_sequence(trailer.sequence)
  totals = @totals()
  spec reported = @discrepancies.size
  for at, problem in figures.compare(trailer.figures, totals) {
    invariant only_added_at(old @position, old @discrepancies, @discrepancies)
    invariant @discrepancies.size == reported + at

    @report(problem)
  }

  totals
}

// Checks the number of a group that's about to open against those of its earlier siblings.
fn Tracker.check_order(edit self, sequence: Int) {
  claim only_added_at(@position, old @discrepancies, @discrepancies)

  depth = @open.size
  edit run = if depth == 0 { @outermost } else { @open[depth - 1].children }
  previous = run.previous
  if not run.advance(@layout.levels[depth].numbering, sequence) {
    level = @layout.levels[depth].name
    @report(:out_of_sequence(OutOfSequence { level, sequence, previous }))
  }
}

// Checks the number in the trailer of the innermost open group against the one in its header.
fn Tracker.check_repeated_sequence(edit self, sequence: Int?) {
  depth = @open.size - 1
  group = @open[depth]
  is_checked = group.has_header and (sequence is not none or @layout.levels[depth].repeats_sequence)
  if is_checked and sequence != group.sequence {
    @report(:sequence_mismatch(SequenceMismatch { header: group.sequence, trailer: sequence }))
  }
}

fn Tracker.find_depth(edit self, level: Str) -> Size? {
  depth = @layout.depth_of(level)
  if depth is none { @report(:unknown_level(level)) }
  depth
}

// Closes the groups at this depth and further in, whose trailers never came.
fn Tracker.cut_off(edit self, depth: Size) -> List<Group> {
  proved require @is_past_closed()

  claim @is_past_closed() and @closed == old @closed + result
  claim @open.size == min(old @open.size, depth)
  claim every group in result { not group.is_accepted() }
  claim only_added_at(@position, old @discrepancies, @discrepancies)

  var closed = List<Group>()
  while @open.size > depth {
    invariant @is_past_closed() and @closed == old @closed + closed

    @report(:missing_trailer)
    closed.push(@close_group(@totals(), end: @position))
  }

  closed
}

// Opens groups for the headers that never came, until this many are open.
fn Tracker.open_up_to(edit self, count: Size) {
  proved require @open.size <= count <= @layout.levels.size and @is_past_closed()
  proved require @position < @stream.size and every depth in 0..count {
    not is_header_of(@stream[@position], @layout.levels[depth].name)
  }

  claim @open.size == count and @is_past_closed()
  claim only_added_at(@position, old @discrepancies, @discrepancies)

  while @open.size < count {
    invariant only_added_at(old @position, old @discrepancies, @discrepancies)

    @open_without_header()
  }
}

// Stands in for a lost header, so that the records after it are charged to a group of their own.
fn Tracker.open_without_header(edit self) {
  proved require @open.size < @layout.levels.size and @is_past_closed()
  proved require @position < @stream.size
  proved require not is_header_of(@stream[@position], @layout.levels[@open.size].name)

  claim @is_past_closed()

  owner = Owner { level: @layout.levels[@open.size].name, start: @position }
  @open.push(@new_group(has_header: false, sequence: none))
  @discrepancies.push(Discrepancy { position: @position, owner, problem: :missing_header })
}

fn Tracker.new_group(self, has_header: Bool, sequence: Int?) -> OpenGroup {
  OpenGroup {
    start: @position,
    has_header,
    sequence,
    tally_before: @tally,
    first_discrepancy: @discrepancies.size,
  }
}

fn Tracker.close_group(edit self, take totals: List<Figure>, end: Size) -> Group {
  proved require @open.size > 0 and @is_past_closed()
  proved require are_totals(totals, @innermost_level(), @innermost_records())
  proved require end == @position
    or (end == @position + 1 <= @stream.size
      and is_trailer_of(@stream[@position], @innermost_level().name))

  claim result.lists_those_inside(@discrepancies)

  group = @open.pop() else panic("only an open group is closed")
  closed = Group {
    level: @layout.levels[@open.size].name,
    sequence: group.sequence,
    start: group.start,
    end,
    totals,
    discrepancies: copy @discrepancies[group.first_discrepancy..],
  }

  @closed = proof_only(@closed + [closed])
  closed
}

// Returns what the trailer of the innermost open group should state, if it came next.
fn Tracker.totals(self) -> List<Figure> {
  require @open.size > 0

  claim are_totals(result, @innermost_level(), @innermost_records())

  depth = @open.size - 1
  group = @open[depth]

  // Without this step the search is long, and the package's users may have to repeat it.
  prove group.fits(@layout, depth, @stream, @position)

  @layout.levels[depth].controls.map(control => {
    value = @tally.measure(@layout, group.tally_before, group.has_header, control.measure)
    Figure(control.name, value)
  })
}

// Charges a problem to the innermost open group.
fn Tracker.report(edit self, take problem: Problem) {
  owner = @open.last().map(group => {
    Owner { level: @layout.levels[@open.size - 1].name, start: group.start }
  })

  @discrepancies.push(Discrepancy { position: @position, owner, problem })
}
