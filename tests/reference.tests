// A slow, plain reader that says what a whole report should hold, for any levels.
//
// It follows NOTES.md and README.md, and calls none of the package's checking. Where the package
// keeps a stack and running totals, this reads each group by recursion, and adds up its records
// afresh in whole cents.

import envelopes {
  Amount, Discrepancy, Figure, Kind, Level, Measure, Mismatch, Numbering, OutOfSequence, Owner,
  Problem, SequenceMismatch, Trailer,
}

// The fields of an envelopes.Group, which only the package can make.
pub data Verdict {
  level: Text,
  sequence: Int?,
  start: Int,
  end: Int,
  totals: List<Figure>,
  discrepancies: List<Discrepancy>,
}

pub data Expected { groups: List<Verdict>, discrepancies: List<Discrepancy> }

type Reader { levels: List<Level>, records: List<Kind>, at: Int = 0, groups: List<Verdict> = [] }

// A group that's being read, or the stream itself, whose depth is -1.
type Scope { depth: Int, owner: Owner?, numbers: List<Int> = [], found: List<Discrepancy> = [] }

fn Scope.charge(edit self, position: Int, take problem: Problem) {
  @found.push(Discrepancy { position, owner: @owner, problem })
}

pub fn expected_report(levels: List<Level>, records: List<Kind>) -> Expected {
  var reader = Reader { levels, records }, stream = Scope { depth: -1, owner: none }
  reader.read_body(edit stream)
  if records.all(record => record is :filler) { stream.charge(records.size, :empty) }
  Expected { groups: reader.groups, discrepancies: stream.found }
}

// Reads up to the first record that belongs further out, or is the scope's own trailer.
fn Reader.read_body(edit self, edit scope: Scope) {
  while @at < @records.size {
    record = @records[@at]
    depth = @depth_of(record)
    if depth is some(known) and known <= scope.depth { return }

    if depth is not none or (record is :detail(_) and not holds_details(@levels, scope.depth)) {
      @read_group(edit scope)
      continue
    }

    match record {
      :header(header) => scope.charge(@at, :unknown_level(header.level))
      :trailer(trailer) => scope.charge(@at, :unknown_level(trailer.level))
      :unreadable(reason) => scope.charge(@at, :unreadable(reason))
      :detail(_) | :filler => {}
    }

    @pass_record(edit scope)
  }
}

fn Reader.read_group(edit self, edit parent: Scope) {
  start = @at
  depth = parent.depth + 1
  level = @levels[depth]
  var scope = Scope { depth, owner: Owner { level: level.name, start } }
  var has_header = false, sequence: Int? = none

  if @records[start] is :header(header) and header.level == level.name {
    has_header = true
    sequence = header.sequence
    if sequence is some(number) {
      parent.take_number(start, level, number)
    } else if level.numbering is not :unchecked {
      scope.charge(start, :missing_sequence)
    }

    @pass_record(edit scope)
  } else {
    scope.charge(start, :missing_header)
  }

  @read_body(edit scope)
  totals = totals_of(level, @records[start..@at], has_header)

  if @records.get(@at) is some(:trailer(trailer)) and trailer.level == level.name {
    is_excused = not has_header or (trailer.sequence is none and not level.repeats_sequence)
    if trailer.sequence != sequence and not is_excused {
      mismatch = SequenceMismatch { header: sequence, trailer: trailer.sequence }
      scope.charge(@at, :sequence_mismatch(mismatch))
    }

    for problem in wrong_figures(trailer, totals) { scope.charge(@at, problem) }
    @at += 1
  } else {
    scope.charge(@at, :missing_trailer)
  }

  discrepancies = scope.found
  @groups.push(Verdict { level: level.name, sequence, start, end: @at, totals, discrepancies })
  parent.found.extend(discrepancies)
}

fn Reader.pass_record(edit self, edit scope: Scope) {
  known = summed_names(@levels)
  for amount in amounts_of(@records[@at]) {
    if not known.has(amount.name) { scope.charge(@at, :unknown_amount(amount.name)) }
  }

  @at += 1
}

fn Reader.depth_of(self, record: Kind) -> Int? {
  match record {
    :header(header) => @levels.find_where(level => level.name == header.level)
    :trailer(trailer) => @levels.find_where(level => level.name == trailer.level)
    :detail(_) | :filler | :unreadable(_) => none
  }
}

fn Scope.take_number(edit self, position: Int, level: Level, sequence: Int) {
  if not is_in_sequence(level.numbering, @numbers, sequence) {
    problem = OutOfSequence { level: level.name, sequence, previous: @numbers.last() }
    @charge(position, :out_of_sequence(problem))
  }

  @numbers.push(sequence)
}

pub fn is_in_sequence(numbering: Numbering, earlier: [Int], number: Int) -> Bool {
  match (numbering, earlier.last()) {
    (:unchecked, _) => true
    (:unique, _) => not earlier.has(number)
    (:ascending | :consecutive, none) => true
    (:consecutive_from(first), none) => number == first
    (:ascending, some(last)) => last < number
    (:consecutive | :consecutive_from(_), some(last)) => i128(number) - last == 1
  }
}

fn wrong_figures(trailer: Trailer, totals: [Figure]) -> List<Problem> {
  var problems = List<Problem>()
  for total in totals {
    stated = trailer.figures.filter(figure => figure.name == total.name)
    if stated.is_empty() { problems.push(:missing_figure(total.name)) }
    for wrong in stated.filter(figure => cents(figure) != cents(total)) {
      mismatch = Mismatch { name: total.name, declared: wrong.value, found: total.value }
      problems.push(:mismatch(mismatch))
    }
  }

  names = totals.map(total => total.name)
  unknown = trailer.figures.filter(figure => not names.has(figure.name))
  problems + unknown.map(figure => Problem.unknown_figure(figure.name))
}

pub fn holds_details(levels: [Level], depth: Int) -> Bool {
  depth >= 0 and (depth == levels.size - 1 or levels[depth].allows_details)
}

pub fn summed_names(levels: [Level]) -> List<Text> {
  levels.flat_map(level => level.controls).filter_map(control => {
    if control.measure is :sum(name) | :hash(name, _) { name } else { none }
  })
}

// Returns what a trailer should state after these records, which are the rest of its group.
pub fn totals_of(level: Level, records: [Kind], has_header: Bool = true) -> List<Figure> {
  level.controls.map(control => {
    Figure(control.name, Amount.of_units(in_cents(control.measure, records, has_header), 2))
  })
}

fn in_cents(measure: Measure, records: [Kind], has_header: Bool) -> Int {
  inner = records[if has_header { 1 } else { 0 }..].count(record => record is not :filler)
  match measure {
    :details => 100 * records.count(record => record is :detail(_))
    :records => 100 * (inner + 2)
    :inner_records => 100 * inner
    :blocks(size) => 100 * ((inner + 1) / size + 1)
    :groups(name) => 100 * records.count(record => record is :header(it) and it.level == name)
    :sum(name) => sum_of(records, name)
    :hash(name, digits) => {
      sum = sum_of(records, name)
      sum.sign() * (sum.abs() % 10.pow(Int(digits) + 2))
    }
  }
}

pub fn sum_of(records: [Kind], name: Str) -> Int {
  records.flat_map(amounts_of).filter(amount => amount.name == name).sum(cents)
}

fn amounts_of(record: Kind) -> List<Figure> {
  match record {
    :header(header) => header.amounts
    :detail(amounts) => amounts
    :trailer(_) | :filler | :unreadable(_) => []
  }
}

fn cents(figure: Figure) -> Int {
  figure.value.to_units(2) else panic("the generated figures are whole cents")
}
