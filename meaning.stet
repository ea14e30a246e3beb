// What the claims mean by a correct total, trailer and number. None of this is compiled, and it
// shares no code with the package. Numbers are exact, and count the same units as `Amount.value`.

import ./amount
import ./kind { Figure, Kind, Trailer }
import ./layout { Control, Level, Measure }
import ./sequence { Numbering }

const one = 1_000_000_000_000_000_000

pub spec fn record_count(kinds: [Kind]) -> Int { kinds.count(kind => kind is not :filler) }

pub spec fn detail_count(kinds: [Kind]) -> Int { kinds.count(kind => kind is :detail(_)) }

pub spec fn is_header_of(kind: Kind, level: Text) -> Bool {
  kind is :header(header) and header.level == level
}

pub spec fn is_trailer_of(kind: Kind, level: Text) -> Bool {
  kind is :trailer(trailer) and trailer.level == level
}

pub spec fn header_count(kinds: [Kind], level: Text) -> Int {
  kinds.count(kind => is_header_of(kind, level))
}

pub spec fn sum_named(amounts: [Figure], name: Text) -> Int {
  amounts.sum(amount => if amount.name == name { amount.value.value() } else { 0 })
}

pub spec fn carried(kind: Kind, name: Text) -> Int {
  match kind {
    :header(header) => sum_named(header.amounts, name)
    :detail(amounts) => sum_named(amounts, name)
    :trailer(_) | :filler | :unreadable(_) => 0
  }
}

pub spec fn amount_sum(kinds: [Kind], name: Text) -> Int { kinds.sum(kind => carried(kind, name)) }

pub spec fn adds_up(control: Control, name: Text) -> Bool {
  control.measure is :sum(summed) | :hash(summed, _) and summed == name
}

// Whether some control adds up the amounts that have this name.
pub spec fn is_summed(levels: [Level], name: Text) -> Bool {
  levels.any(level => level.controls.any(control => adds_up(control, name)))
}

// What a trailer should state after these records, the first of which is its group's header.
pub spec fn correct_total(kinds: [Kind], measure: Measure) -> Int {
  match measure {
    :details => detail_count(kinds) * one
    :records => (record_count(kinds) + 1) * one
    :inner_records => (record_count(kinds) - 1) * one
    :blocks(size) => (record_count(kinds) + 1).ceil_div(size) * one
    :groups(level) => header_count(kinds, level) * one
    :sum(name) => amount_sum(kinds, name)
    :hash(name, digits) => amount.remainder(amount_sum(kinds, name), 10.power(digits + 18))
  }
}

// Whether these are the level's controls in order, with their correct totals for these records, if
// the first of those is the group's header.
pub spec fn are_totals(totals: [Figure], level: Level, kinds: [Kind]) -> Bool {
  totals.size == level.controls.size and every index, control in level.controls {
    totals[index].name == control.name
      and if kinds.size > 0 and is_header_of(kinds[0], level.name) {
        totals[index].value.value() == correct_total(kinds, control.measure)
      }
  }
}

// Whether these figures give that name at least once, and always with that value.
pub spec fn states(figures: [Figure], name: Text, value: Int) -> Bool {
  (any figure in figures { figure.name == name }) and every figure in figures {
    if figure.name == name { figure.value.value() == value }
  }
}

// Whether these figures are just the totals, each at least once, in any order.
pub spec fn agree(figures: [Figure], totals: [Figure]) -> Bool {
  (every total in totals { states(figures, total.name, total.value.value()) })
    and every figure in figures {
      any total in totals { total.name == figure.name }
    }
}

// Whether a group may have this number, after siblings that had the earlier ones.
pub spec fn is_in_sequence(numbering: Numbering, earlier: [Int], number: Int) -> Bool {
  match numbering {
    :unchecked => true
    :unique => not earlier.has(number)
    :ascending => earlier.size == 0 or number > earlier[earlier.size - 1]
    :consecutive => earlier.size == 0 or number == earlier[earlier.size - 1] + 1
    :consecutive_from(first) => number
      == if earlier.size == 0 { first } else { earlier[earlier.size - 1] + 1 }
  }
}

// Whether a trailer is right for these records, the first of which is its group's header.
pub spec fn is_right_trailer(level: Level, kinds: [Kind], trailer: Trailer) -> Bool {
  kinds.first() is some(:header(header))
    and (trailer.sequence == header.sequence
      or (trailer.sequence is none and not level.repeats_sequence))
    and (every control in level.controls {
      states(trailer.figures, control.name, correct_total(kinds, control.measure))
    })
    and every figure in trailer.figures {
      any control in level.controls { control.name == figure.name }
    }
}
