// Tracks the open groups of a stream, and gives each one its verdict as it closes.
//
// A header always starts a new group, whatever state earlier damage has left, and that group is
// judged only by what's found from there on. That's what keeps siblings apart.

part promises, proofs/tracker

import ./amount { Amount }
import ./discrepancy { Discrepancy, OutOfSequence, Owner, Problem, SequenceMismatch }
import ./figures
import ./kind { Figure, Header, Kind, Trailer }
import ./layout { Layout, Level }
import ./meaning { are_totals, is_header_of, is_in_sequence, is_right_trailer, is_trailer_of }
import ./sequence { Run }
import ./soundness {
  are_all_in_place, begins_soundly, has_known_amounts, is_in_place, is_sound_group, is_sound_stream,
  may_come_next, number_of, numbers_of, opens, still_open,
}
import ./tally { Tally }

// A group that has closed. Its records are those at the positions start..end of the stream.
pub type Group {
  pub readonly level: Text,
  // Its header's number.
  pub readonly sequence: Int?,
  pub readonly start: Size,
  pub readonly end: Size,
  // What its trailer should state, in the order of the level's controls.
  pub readonly totals: List<Figure>,
  // Its own, and those of every group inside it.
  pub readonly discrepancies: List<Discrepancy>,
}
  // Each group has a record. `are_reported_outward` would let an empty one be listed twice.
  claim @start < @end
  // A group is never charged with what was found before it began or after it ended.
  claim every found in @discrepancies { @start <= found.position <= @end }

pub Group is Equal

pub fn Group.is_accepted(self) -> Bool { @discrepancies.is_empty() }

// Returns what the records add up to for one of the level's controls.
pub fn Group.total(self, control_name: Str) -> Amount? {
  @totals.first_where(total => total.name == control_name)?.value
}

type OpenGroup {
  start: Size,
  has_header: Bool,
  sequence: Int?,
  children: Run = Run(),
  tally_before: Tally,
  // Every discrepancy from this one on was found inside the group.
  first_discrepancy: Size,
}

pub type Tracker {
  pub readonly layout: Layout,
  // That of the record which is being read, or else of the next one.
  pub readonly position: Size = 0,
  tally: Tally,
  // A group's index here is its depth.
  open: List<OpenGroup> = [],
  outermost: Run = Run(),
  pub readonly discrepancies: List<Discrepancy> = [],
  // For claims: every record so far, including one that's being read.
  pub readonly stream: ProofOnly<List<Kind>> = proof_only([]),
  // For claims: the groups that have closed, in that order.
  pub readonly closed: ProofOnly<List<Group>> = proof_only([]),
}
  claim @position <= @stream.size and @tally.added == @stream[..@position]
  claim @tally.is_right(@layout)
  claim @open.size <= @layout.levels.size
  claim every depth, group in @open { group.fits(@layout, depth, @stream, @position) }
  claim every group in @open { group.first_discrepancy <= @discrepancies.size }
  claim every group in @open {
    group.has_header or group.first_discrepancy < @discrepancies.size
  }
  claim every found in @discrepancies { found.position <= @position }
  claim every group in @open {
    every index, found in @discrepancies {
      if index < group.first_discrepancy {
        found.position <= group.start
      } else {
        found.position >= group.start
      }
    }
  }
  // Open groups are nested, and each has the discrepancies of those that closed inside it.
  claim every depth, inner in @open {
    every outer in 0..depth {
      @open[outer].start <= inner.start
        and @open[outer].first_discrepancy <= inner.first_discrepancy
    }
  }
  claim every inner in @closed {
    every depth, outer in @open {
      inner.end <= outer.start
        or (inner.level != @layout.levels[depth].name
          and outer.start <= inner.start
          and inner.is_reported_in(@discrepancies[outer.first_discrepancy..]))
    }
  }
  claim every group in @closed { group.is_reported_in(@discrepancies) }
  claim are_reported_outward(@closed)
  claim every group in @closed { group.describes(@layout, @stream) }
  claim every depth, group in @open {
    every at in group.start..@position {
      group.may_have(@layout.levels[depth].name, at, @stream[at])
    }
  }
  claim every at in 0..@position {
    is_accounted_for(@stream, at, @closed, @discrepancies)
      or (@open.size > 0 and @open[0].start <= at)
  }

pub fn Tracker.new(take layout: Layout) -> Tracker {
  claim result.is_between_records() and identical(result.layout, old layout)
  claim result.stream.size == 0 and result.closed.size == 0

  Tracker { tally: Tally(layout), layout }
}

// Returns the groups that the record closes.
pub fn Tracker.push(edit self, kind: Kind) -> List<Group> {
  proved require @is_between_records()

  claim @is_between_records() and @closed == old @closed + result
  claim @stream == old @stream + [kind] and identical(@layout, old @layout)
  claim only_added_at(old @position, old @discrepancies, @discrepancies)

  @receive(kind)
  closed = match kind {
    :header(header) => @push_header(header)
    :trailer(trailer) => @push_trailer(trailer)
    :detail(_) | :filler | :unreadable(_) => {
      @push_other(kind)
      []
    }
  }

  @check_amounts(kind)
  @count(kind)

  // This is all that the lemmas know of the steps above.
  prove @has_placed(old self, kind, closed)
  proof step_is_right(old self, kind, self, closed)
  closed
}

// This only adds to what the claims know.
fn Tracker.receive(edit self, kind: Kind) {
  proved require @stream.size == @position and @is_caught_up()

  claim @stream == old @stream + [kind] and @is_starting_on(kind)

  prove every depth, group in @open {
    if depth + 1 < @layout.levels.size {
      has_numbers(
        group.children,
        @layout.levels[depth + 1],
        @stream + [kind],
        group.start,
        @position,
      )
    }
  }

  @stream = proof_only(@stream + [kind])
}

fn Tracker.check_amounts(edit self, kind: Kind) {
  proved require @is_ready_to_count() and @stream[@position] == kind
  proved require kind is :trailer(_) or @has_closed_by(@position)

  claim @is_ready_to_count() and only_added_at(@position, old @discrepancies, @discrepancies)
  claim (@discrepancies.size == old @discrepancies.size) == has_known_amounts(@layout, kind)

  amounts = kind.amounts()
  for at, amount in amounts {
    invariant only_added_at(@position, old @discrepancies, @discrepancies)
    invariant (@discrepancies.size == old @discrepancies.size)
      == every earlier in amounts[..at] { @layout.amount_names.has(earlier.name) }

    if not @layout.amount_names.has(amount.name) { @report(:unknown_amount(amount.name)) }
  }
}

fn Tracker.count(edit self, kind: Kind) {
  proved require @is_ready_to_count() and @stream[@position] == kind

  claim @position == old @position + 1 and @is_caught_up()

  @tally.add(@layout, kind)
  @position += 1
}

// Returns the groups that were still open.
pub fn Tracker.finish(edit self) -> List<Group> {
  proved require @is_between_records()

  claim @closed == old @closed + result
  claim is_right_report(@layout, @stream, @closed, @discrepancies)
  claim every group in result { not group.is_accepted() }
  claim only_added_at(old @position, old @discrepancies, @discrepancies)

  closed = @cut_off(0)
  if @tally.records == 0 { @report(:empty) }
  prove every depth in 0..@layout.levels.size {
    every end in 1..=@stream.size {
      every start in 0..end {
        is_judged_rightly(@layout, @stream, @closed, depth, start, end)
      }
    }
  } by {
    prove is_judged_rightly(@layout, @stream, old @closed, depth, start, end)
  }

  closed
}

pub fn Tracker.due_trailer(self) -> Trailer? {
  group = try @open.last()
  level = @layout.levels[@open.size - 1]
  sequence = if level.repeats_sequence { group.sequence } else { none }
  Trailer { level: level.name, sequence, figures: @totals() }
}

fn Tracker.push_header(edit self, header: Header) -> List<Group> {
  proved require @is_starting_on(:header(header))

  claim @is_ready_to_count() and @has_closed_by(@position) and @closed == old @closed + result
  claim every group in result { not group.is_accepted() }
  claim only_added_at(@position, old @discrepancies, @discrepancies)
  claim if has_known_amounts(@layout, :header(header)) {
    @has_placed(old self, :header(header), result)
  }

  claim every depth, group in @open { group.start == @position or @shares(old self, depth) }

  depth = @find_depth(header.level) else return []
  closed = @cut_off(depth)
  @open_up_to(depth)
  @open_with_header(header)
  closed
}

// Opens the next level in, which is this header's.
fn Tracker.open_with_header(edit self, header: Header) {
  proved require @is_reading(:header(header)) and @open.size < @layout.levels.size
  proved require @layout.levels[@open.size].name == header.level

  spec depth = old @open.size
  spec is_numbered =
    header.sequence is not none or (old @layout).levels[depth].numbering is :unchecked
  claim @open.size == depth + 1 and @keeps_groups_of(old self)
  claim @is_ready_to_count() and @has_closed_by(@position)
  claim only_added_at(@position, old @discrepancies, @discrepancies)
  claim @has_clean(depth, @position) == is_numbered
  claim (@discrepancies.size == old @discrepancies.size)
    == (is_numbered and if header.sequence is some(number) { (old self).expects(number) })

  // The order matters: a break in the run is the parent's, and a lack of a number is the group's.
  if header.sequence is some(sequence) { @check_order(sequence) }
  @open.push(@new_group(has_header: true, sequence: header.sequence))
  if header.sequence is none and @layout.levels[@open.size - 1].numbering is not :unchecked {
    @report(:missing_sequence)
  }
}

// Takes a record that's neither a header nor a trailer.
fn Tracker.push_other(edit self, kind: Kind) {
  proved require @is_starting_on(kind) and kind is not (:header(_) | :trailer(_))

  claim @is_ready_to_count() and @has_closed_by(@position) and @keeps_groups_of(old self)
  claim only_added_at(@position, old @discrepancies, @discrepancies)
  claim if has_known_amounts(@layout, kind) { @has_placed(old self, kind, []) }

  if kind is :unreadable(reason) { @report(:unreadable(reason)) }
  if kind is :detail(_) { @open_for_detail() }
}

// Opens groups for the headers that never came, until one may hold details.
fn Tracker.open_for_detail(edit self) {
  proved require @stream.get(@position) is some(:detail(_)) and @is_caught_up()

  spec is_held = old @open.size > 0 and (old @layout).holds_details(old @open.size - 1)
  claim @open.size >= max(old @open.size, 1) and (@open.size == old @open.size) == is_held
  claim @is_caught_up() and @keeps_groups_of(old self)
  claim @discrepancies.size - old @discrepancies.size == @open.size - old @open.size
  claim only_added_at(@position, old @discrepancies, @discrepancies)

  while @open.is_empty() or not @layout.holds_details(@open.size - 1) {
    invariant @is_caught_up() and @keeps_groups_of(old self)
    invariant only_added_at(@position, old @discrepancies, @discrepancies)
    invariant @discrepancies.size - old @discrepancies.size == @open.size - old @open.size

    @open_without_header()
  }
}

fn Tracker.push_trailer(edit self, trailer: Trailer) -> List<Group> {
  proved require @is_starting_on(:trailer(trailer))

  claim @is_ready_to_count() and @closed == old @closed + result
  claim only_added_at(@position, old @discrepancies, @discrepancies)
  claim @has_placed(old self, :trailer(trailer), result)

  depth = @find_depth(trailer.level) else return []
  var closed = @cut_off(depth + 1)
  @open_up_to(depth + 1)
  closed.push(@close_with_trailer(trailer))
  closed
}

// Closes the innermost open group, whose trailer this is.
fn Tracker.close_with_trailer(edit self, trailer: Trailer) -> Group {
  proved require @is_reading(:trailer(trailer))
  proved require @open.size > 0 and @innermost_level().name == trailer.level

  spec depth = old @open.size - 1
  spec innermost = (old @open)[depth]
  claim @open.size == depth and @keeps_groups_of(old self)
  claim @is_ready_to_count() and @closed == old @closed + [result]
  claim result.level == trailer.level
    and result.start == innermost.start
    and result.end == @position + 1
  claim result.is_accepted() == (innermost.first_discrepancy == @discrepancies.size)
  claim only_added_at(@position, old @discrepancies, @discrepancies)
  claim if innermost.has_header {
    (@discrepancies.size == old @discrepancies.size) == (old self).admits(:trailer(trailer))
  }

  prove innermost.fits(@layout, depth, @stream, @position)
  totals = @check_trailer(trailer)
  @close_group(totals, end: @position + 1)
}

// Checks the trailer of the innermost open group, and returns the totals that it should state.
fn Tracker.check_trailer(edit self, trailer: Trailer) -> List<Figure> {
  proved require @open.size > 0 and @is_caught_up()

  spec innermost = (old @open)[old @open.size - 1]
  claim @is_caught_up() and are_totals(result, @innermost_level(), @innermost_records())
  claim only_added_at(@position, old @discrepancies, @discrepancies)
  claim if innermost.has_header and innermost.start < @position {
    (@discrepancies.size == old @discrepancies.size)
      == is_right_trailer(@innermost_level(), @innermost_records(), trailer)
  }

  @check_repeated_sequence(trailer.sequence)
  totals = @totals()
  for problem in figures.compare(trailer.figures, totals) {
    invariant only_added_at(old @position, old @discrepancies, @discrepancies)

    @report(problem)
  }

  totals
}

// Checks the number of a group that's about to open against those of its earlier siblings.
fn Tracker.check_order(edit self, sequence: Int) {
  proved require @stream.size == @position + 1
    and @is_caught_up()
    and @open.size < @layout.levels.size
  proved require number_of(@stream[@position], @layout.levels[@open.size].name) == [sequence]

  claim @open.size == old @open.size and @keeps_groups_of(old self)
  claim @has_closed_by(@position) and @knows_numbers(@position + 1)
  claim only_added_at(@position, old @discrepancies, @discrepancies)
  claim (@discrepancies.size == old @discrepancies.size) == (old self).expects(sequence)

  depth = @open.size
  edit run = if depth == 0 { @outermost } else { @open[depth - 1].children }
  previous = run.previous
  if not run.advance(@layout.levels[depth].numbering, sequence) {
    level = @layout.levels[depth].name
    @report(:out_of_sequence(OutOfSequence { level, sequence, previous }))
  }
}

// Checks the number in the trailer of the innermost open group against the one in its header.
fn Tracker.check_repeated_sequence(edit self, sequence: Int?) {
  depth = @open.size - 1
  group = @open[depth]
  is_checked = group.has_header and (sequence is not none or @layout.levels[depth].repeats_sequence)
  if is_checked and sequence != group.sequence {
    @report(:sequence_mismatch(SequenceMismatch { header: group.sequence, trailer: sequence }))
  }
}

fn Tracker.find_depth(edit self, level: Str) -> Size? {
  depth = @layout.depth_of(level)
  if depth is none { @report(:unknown_level(level)) }
  depth
}

// Closes the groups at this depth and further in, whose trailers never came.
fn Tracker.cut_off(edit self, depth: Size) -> List<Group> {
  proved require @is_caught_up() and every group in @open { group.start < @position }

  claim @is_caught_up() and @closed == old @closed + result
  claim @open.size == min(old @open.size, depth) and @keeps_groups_of(old self)
  claim result.size == old @open.size - @open.size == @discrepancies.size - old @discrepancies.size
  claim every group in result { not group.is_accepted() }
  claim only_added_at(@position, old @discrepancies, @discrepancies)

  var closed = List<Group>()
  while @open.size > depth {
    invariant @is_caught_up() and @closed == old @closed + closed
    invariant @open.size <= old @open.size and @keeps_groups_of(old self)
    invariant closed.size
      == old @open.size - @open.size
      == @discrepancies.size - old @discrepancies.size

    @report(:missing_trailer)
    closed.push(@close_group(@totals(), end: @position))
  }

  closed
}

// Opens groups for the headers that never came, until this many are open.
fn Tracker.open_up_to(edit self, count: Size) {
  proved require @open.size <= count <= @layout.levels.size and @is_caught_up()
  proved require @position < @stream.size and every depth in 0..count {
    not is_header_of(@stream[@position], @layout.levels[depth].name)
  }

  claim @open.size == count and @is_caught_up() and @keeps_groups_of(old self)
  claim @discrepancies.size - old @discrepancies.size == count - old @open.size
  claim only_added_at(@position, old @discrepancies, @discrepancies)

  while @open.size < count {
    invariant @discrepancies.size - old @discrepancies.size == @open.size - old @open.size
    invariant only_added_at(old @position, old @discrepancies, @discrepancies)

    @open_without_header()
  }
}

// Stands in for a lost header, so that the records after it are charged to a group of their own.
fn Tracker.open_without_header(edit self) {
  proved require @open.size < @layout.levels.size and @is_caught_up()
  proved require @position < @stream.size
  proved require not is_header_of(@stream[@position], @layout.levels[@open.size].name)

  claim @is_caught_up()

  owner = Owner { level: @layout.levels[@open.size].name, start: @position }
  @open.push(@new_group(has_header: false, sequence: none))
  @discrepancies.push(Discrepancy { position: @position, owner, problem: :missing_header })
}

fn Tracker.new_group(self, has_header: Bool, sequence: Int?) -> OpenGroup {
  OpenGroup {
    start: @position,
    has_header,
    sequence,
    tally_before: @tally,
    first_discrepancy: @discrepancies.size,
  }
}

fn Tracker.close_group(edit self, take totals: List<Figure>, end: Size) -> Group {
  proved require @open.size > 0 and @is_caught_up()
  proved require are_totals(totals, @innermost_level(), @innermost_records())
  proved require @open[@open.size - 1].start < end
  proved require end == @position
    or (end == @position + 1 <= @stream.size
      and is_trailer_of(@stream[@position], @innermost_level().name))

  claim result.lists_those_inside(@discrepancies)

  group = @open.pop() else panic("only an open group is closed")
  closed = Group {
    level: @layout.levels[@open.size].name,
    sequence: group.sequence,
    start: group.start,
    end,
    totals,
    discrepancies: copy @discrepancies[group.first_discrepancy..],
  }

  @closed = proof_only(@closed + [closed])
  closed
}

// Returns what the trailer of the innermost open group should state, if it came next.
fn Tracker.totals(self) -> List<Figure> {
  require @open.size > 0

  claim are_totals(result, @innermost_level(), @innermost_records())

  depth = @open.size - 1
  group = @open[depth]

  // Without this step the search is long, and the package's users may have to repeat it.
  prove group.fits(@layout, depth, @stream, @position)

  @layout.levels[depth].controls.map(control => {
    value = @tally.measure(@layout, group.tally_before, group.has_header, control.measure)
    Figure(control.name, value)
  })
}

// Charges a problem to the innermost open group.
fn Tracker.report(edit self, take problem: Problem) {
  // In a development build, `last().map(…)` would copy the group, with all its children's numbers.
  owner: Owner? = if @open.last() is some(group) {
    Owner { level: @layout.levels[@open.size - 1].name, start: group.start }
  } else {
    none
  }

  @discrepancies.push(Discrepancy { position: @position, owner, problem })
}
