// Generates layouts with every measure and option, sound streams for them, and damage.

import envelopes { Amount, Control, Figure, Header, Kind, Level, Measure, Numbering, Trailer }
import random { Rng }
import ./reference { holds_details, summed_names, totals_of }

pub const level_names: List<Text> = ["file", "batch", "box", "bag"]
const amount_names: List<Text> = ["debit", "credit", "account"]

fn pick<T: Copy>(edit rng: Rng, choices: [T]) -> T { choices[rng.below(choices.size)] }

pub fn any_levels(edit rng: Rng) -> List<Level> {
  names = level_names[..rng.between(1, level_names.size)]
  List.filled_by(names.size, depth => Level {
    name: names[depth],
    controls: List.filled_by(rng.below(5), index => {
      Control("control{index}", any_measure(edit rng, names[depth + 1..]))
    }),
    numbering: any_numbering(edit rng),
    repeats_sequence: rng.chance(0.5),
    allows_details: rng.chance(0.3),
  })
}

fn any_measure(edit rng: Rng, inner_levels: [Text]) -> Measure {
  match rng.below(7) {
    0 => :details
    1 => :records
    2 => :inner_records
    3 => :blocks(pick(edit rng, [1, 2, 3, 10, Int.max_value()]))
    4 if not inner_levels.is_empty() => :groups(pick(edit rng, inner_levels))
    5 => :hash(pick(edit rng, amount_names), u8(rng.below(4)))
    else => :sum(pick(edit rng, amount_names))
  }
}

fn any_numbering(edit rng: Rng) -> Numbering {
  first = rng.between(-1, 3)
  pick(edit rng, [Numbering.unchecked, :unique, :ascending, :consecutive, :consecutive_from(first)])
}

// Returns numbers for that many siblings, which keep to the rule.
fn sound_numbers(edit rng: Rng, numbering: Numbering, count: Size) -> List<Int?> {
  first = rng.between(-2, 4)
  match numbering {
    :unchecked => List.filled_by(count, _ => any_number(edit rng))
    :unique => rng.sample([0, 1, 2, 3, 4], count).map(number => some(number))
    :ascending => List.filled_by(count, index => some(first + 2 * index + rng.below(2)))
    :consecutive => List.filled_by(count, index => some(first + index))
    :consecutive_from(start) => List.filled_by(count, index => some(start + index))
  }
}

fn any_number(edit rng: Rng) -> Int? {
  match rng.below(8) {
    0 | 1 => none
    2 => pick(edit rng, [Int.min_value(), Int.max_value()])
    else => rng.below(5)
  }
}

// A name may come twice, and a sum may be negative or overflow a hash.
fn any_amounts(edit rng: Rng, names: [Text]) -> List<Figure> {
  if names.is_empty() { return [] }
  List.filled_by(rng.below(3), _ => {
    name = pick(edit rng, names)
    Figure(name, Amount.of_units(rng.between(-60_000, 90_000), 2))
  })
}

pub fn sound_stream(edit rng: Rng, levels: [Level]) -> List<Kind> {
  count = rng.between(1, 3)
  sound_body(edit rng, levels, -1, count)
}

// Returns that many groups of the next level in, among whatever else may stand at this depth.
fn sound_body(edit rng: Rng, levels: [Level], depth: Int, groups: Size) -> List<Kind> {
  var body = loose_records(edit rng, levels, depth)
  if depth == levels.size - 1 { return body }

  for number in sound_numbers(edit rng, levels[depth + 1].numbering, groups) {
    body.append(sound_group(edit rng, levels, depth + 1, number))
    body.append(loose_records(edit rng, levels, depth))
  }

  body
}

fn loose_records(edit rng: Rng, levels: [Level], depth: Int) -> List<Kind> {
  var records = List<Kind>()
  if holds_details(levels, depth) {
    for _ in 0..rng.below(3) {
      records.push(:detail(any_amounts(edit rng, summed_names(levels))))
    }
  }

  if rng.chance(0.15) { records.insert(rng.below(records.size + 1), :filler) }
  records
}

pub fn sound_group(edit rng: Rng, levels: [Level], depth: Int, sequence: Int?) -> List<Kind> {
  level = levels[depth]
  amounts = any_amounts(edit rng, summed_names(levels))
  var records: List<Kind> = [:header(Header { level: level.name, sequence, amounts })]
  children = rng.below(if levels.size > 3 { 3 } else { 4 })
  records.append(sound_body(edit rng, levels, depth, children))

  var trailer = Trailer { level: level.name, sequence, figures: totals_of(level, records) }
  if not level.repeats_sequence and rng.chance(0.5) { trailer.sequence = none }
  if not trailer.figures.is_empty() and rng.chance(0.1) { trailer.figures.push(trailer.figures[0]) }
  rng.shuffle(edit trailer.figures)
  records.push(:trailer(trailer))
  records
}

// Returns a record of any kind, whose level and amounts the layout may lack.
pub fn any_record(edit rng: Rng) -> Kind {
  level = pick(edit rng, level_names)
  sequence = any_number(edit rng)
  amounts = any_amounts(edit rng, amount_names)
  match rng.below(8) {
    0..=2 => :header(Header { level, sequence, amounts })
    3 | 4 => :trailer(Trailer { level, sequence, figures: amounts })
    5 => :detail(amounts)
    6 => :filler
    else => :unreadable("junk")
  }
}

pub fn damage(edit rng: Rng, edit records: List<Kind>) {
  if records.is_empty() { return records.push(any_record(edit rng)) }
  at = rng.below(records.size)
  other = rng.below(records.size)
  (low, high) = (min(at, other), max(at, other))
  match rng.below(12) {
    0 => _ = records.remove(at)
    1 => records.insert(at, records[other])
    2 => records.swap(at, other)
    3 => records[at] = any_record(edit rng)
    4 => records.insert(at, any_record(edit rng))
    5 => records.remove_range(low, high)
    6 => records = records[..=high] + records[low..]
    7 => records.truncate(at)
    else => garble(edit rng, edit records[at])
  }
}

// Changes one field.
fn garble(edit rng: Rng, edit record: Kind) {
  match edit record {
    :header(header) => match rng.below(4) {
      0 => header.level = pick(edit rng, level_names)
      1 => garble_figures(edit rng, edit header.amounts)
      else => header.sequence = any_number(edit rng)
    }
    :trailer(trailer) => match rng.below(5) {
      0 => trailer.level = pick(edit rng, level_names)
      1 => trailer.sequence = any_number(edit rng)
      else => garble_figures(edit rng, edit trailer.figures)
    }
    :detail(amounts) => garble_figures(edit rng, edit amounts)
    :filler | :unreadable(_) => {}
  }
}

pub fn garble_figures(edit rng: Rng, edit figures: List<Figure>) {
  if figures.is_empty() { return figures.push(Figure("stray", Amount.zero())) }
  at = rng.below(figures.size)
  error = Amount.of_units(pick(edit rng, [1, -1, 100, 100_000]), 2)
  changed = Figure(figures[at].name, figures[at].value.add(error))
  match rng.below(5) {
    0 => _ = figures.remove(at)
    1 => figures[at].name = "stray"
    2 => figures.push(changed)
    else => figures[at] = changed
  }
}
