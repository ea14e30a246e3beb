// Adds trailers to outgoing records.
//
// Everything that's written goes through a Checker, and that includes each trailer after the user's
// function has made a record of it. So a total that was cut to fit its field is caught here, and
// not by whoever receives the file.

import ./checker { Checker }
import ./discrepancy { Discrepancy }
import ./kind { Kind, Trailer }
import ./layout { Layout }
import ./soundness { are_all_in_place }

pub type WriteError =
  // A receiver would find this. Its position is in the output.
  | rejected(Discrepancy)
  // The user's function made no record for this trailer, or one that isn't a trailer of its level.
  | unwritable(Trailer)

pub WriteError is Shown {
  fn text(self) -> LogLine {
    match self {
      :rejected(discrepancy) => "the output would be rejected: {discrepancy}"
      :unwritable(trailer) => "the trailer of a {trailer.level} can't be written"
    }
  }
}

// Once a call has failed, every later one fails in the same way, since the output is incomplete.
pub type Writer<Record: Owned + Copy> {
  layout: Layout,
  classify: fn(Record) -> Kind,
  make_trailer: fn(Record, Trailer) -> Record?,
  checker: Checker,
  // Those of the open groups, from the outermost in.
  headers: List<Record>,
  error: WriteError?,
}
  // Each failure is kept, and a writer that has one keeps it and fails with it.
  claim every pub method {
    (if fails WriteError(error) { @error == error })
      and (if old @error is some(first) { fails WriteError(first) })
  }

// For claims: whether this is `before`, after it has read back just these records.
pub spec fn Writer.has_read_back(self, before: Writer<Record>, output: [Record]) -> Bool {
  identical(@checker.layout(), before.checker.layout())
    and identical(@classify, before.classify)
    and @checker.stream() == before.checker.stream() + output.map(record => @classify(record))
}

// For claims: whether nothing is wrong with the records that it has read back so far.
pub spec fn Writer.is_sound_so_far(self) -> Bool {
  are_all_in_place(@checker.layout(), @checker.stream())
}

// For claims: the records that aren't trailers, in their order.
pub spec fn without_trailers<Record: Exact>(
  records: [Record],
  classify: fn(Record) -> Kind,
) -> [Record] {
  records.filter(record => classify(record) is not :trailer(_))
}

// make_trailer is given the group's header too, since trailers often repeat some of its fields. It
// returns none if a figure doesn't fit the format.
pub fn Writer.new(
  take layout: Layout,
  take classify: fn(Record) -> Kind,
  take make_trailer: fn(Record, Trailer) -> Record?,
) -> Writer<Record> {
  Writer { checker: Checker(layout), layout, classify, make_trailer, headers: [], error: none }
}

// Returns what to send next, which is any trailers that are due and then the record itself. That
// may be a trailer, but only if it's correct, since replacing a wrong one would hide the damage.
pub fn Writer.write(edit self, take record: Record) -> List<Record> fails WriteError {
  claim if succeeds { @has_read_back(old self, result) and @is_sound_so_far() }
  claim if succeeds {
    identical(without_trailers(result, @classify), without_trailers([old record], @classify))
  }

  kind = @classify(record)
  staying_open = match kind {
    :header(header) => @layout.depth_of(header.level)
    :trailer(trailer) => @layout.depth_of(trailer.level).map(depth => depth + 1)
    :detail(_) | :filler | :unreadable(_) => none
  }

  var output = @end_groups(staying_open else @headers.size)
  @pass(record, kind)
  output.push(record)
  output
}

// Ends the innermost open group now, and returns its trailer, or none if no group is open. Use it
// when the next record is a detail of the enclosing group, or padding that follows the trailer.
pub fn Writer.end_group(edit self) -> Record? fails WriteError {
  claim if succeeds {
    @has_read_back(old self, if result is some(record) { [record] } else { [] })
  }

  claim if succeeds and result is not none { @is_sound_so_far() }
  claim if succeeds and result is some(record) { @classify(record) is :trailer(_) }

  if @error is some(error) { fail error }
  due = try @checker.due_trailer()
  record = @make_trailer(@headers[@headers.size - 1], due) else @stop(:unwritable(due))
  kind = @classify(record)
  if not (kind is :trailer(made) and made.level == due.level) { @stop(:unwritable(due)) }
  @pass(record, kind)
  record
}

// Returns the trailers of the groups that are still open.
pub fn Writer.finish(take self) -> List<Record> fails WriteError {
  claim if (old self).error is some(first) { fails WriteError(first) }

  var writer = take self
  output = writer.end_groups(0)
  if writer.checker.finish().discrepancies.first() is some(found) { fail :rejected(found) }
  output
}

fn Writer.end_groups(edit self, staying_open: Int) -> List<Record> fails WriteError {
  claim if succeeds { @has_read_back(old self, result) }
  claim if succeeds { without_trailers(result, @classify).size == 0 }

  if @error is some(error) { fail error }

  var trailers = List<Record>()
  for _ in staying_open..@headers.size {
    trailers.push(@end_group() else panic("each header that's kept has an open group"))
  }

  trailers
}

fn Writer.pass(edit self, record: Record, kind: Kind) fails WriteError {
  _ = @checker.push(kind)
  if @checker.discrepancies().first() is some(found) { @stop(:rejected(found)) }
  if kind is :header(_) { @headers.push(record) }
  if kind is :trailer(_) { _ = @headers.pop() }
}

fn Writer.stop(edit self, take error: WriteError) -> never fails WriteError {
  @error = error
  fail error
}
