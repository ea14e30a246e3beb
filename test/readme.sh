#!/bin/sh
# Callers copy the README's examples, so this tries them as they would, in a project of their own.
# That proves some of the package's claims again, and a proof can pass here and fail there.
set -eu

package=$PWD
scratch=$(mktemp -d)
trap 'rm -rf "$scratch"' EXIT

stet new "$scratch/user" tool empty
cd "$scratch/user"
stet add "$package" acme/envelopes

# Takes a language and a number, and prints that one of the README's blocks in the language.
block() {
  awk -v fence='```'"$1" -v wanted="$2" '
    $0 == "```" { inside = 0 }
    inside && seen == wanted { print }
    $0 == fence { inside = 1; seen++ }
  ' "$package/README.md"
}

# Each example replaces the main of the one before, and is followed by what it prints.
examples=$(grep -c '^```stet$' "$package/README.md")
: > "$scratch/kept"
for number in $(seq "$examples"); do
  block stet "$number" | cat "$scratch/kept" - > src/main.stet
  sed '/^fn main/,$d' src/main.stet > "$scratch/kept"

  block text "$number" > "$scratch/expected"
  stet run src/main.stet > "$scratch/printed"
  diff "$scratch/expected" "$scratch/printed"
  stet prove
done

# These try `pass_on`, which is in the last example.
cat > src/main.tests <<'END'
import system { FakeStdout }

with Console = FakeStdout.new()

fn layout_with(numbering: envelopes.Numbering) -> Layout {
  Layout([Level { name: "batch", controls: [Control("total", :sum("amount"))], numbering }])
}

test "a batch that's lost whole holds nothing, so the helper says that there's a gap" {
  lines: List<Text> = ["H,1", "D,1.00", "T,1,1.00", "H,3", "D,4.00", "T,3,4.00"]
  var paid = Set<Text>()
  expect pass_on(layout_with(:consecutive), lines, edit paid).held.is_empty()
  expect Console.out.utf8_lossy() == "record 4: the batch numbered 3 is out of sequence after 1\n"
}

type Number = Int where 1 <= it <= 6
type Arrival { number: Number, is_whole: Bool }

// Each batch's amount is its own number, which tells it apart once it has been renumbered.
fn lines_of(arrivals: [Arrival]) -> List<Text> {
  var lines = List<Text>()
  for arrival in arrivals {
    lines.extend(["H,{arrival.number}", "D,{arrival.number}"])
    if arrival.is_whole { lines.push("T,{arrival.number},{arrival.number}") }
  }

  lines
}

test "the helper prints all that a check finds, whatever passes or is held" (
  first: Number,
  arrivals: List<Arrival>,
  already_paid: List<Number>,
) {
  layout = layout_with(each(:unchecked, :unique, :ascending, :consecutive, :consecutive_from(first)))
  lines = lines_of(arrivals)
  var paid = Set.of(already_paid.map(number => "{number}"))
  _ = pass_on(layout, lines, edit paid)
  found = envelopes.check(layout, lines, classify).discrepancies
  expect Console.out.utf8_lossy() == found.map(discrepancy => "{discrepancy}\n").join("")
}

test "each batch that arrives whole is paid once, however it's resent" (
  numbering: envelopes.Numbering,
  files: List<List<Arrival>>,
) {
  layout = layout_with(numbering)
  var paid = Set<Text>(), sent = List<Text>()
  for arrivals in files {
    // No number follows the largest Int, so such a call passes nothing.
    parts = pass_on(layout, lines_of(arrivals), edit paid) catch :overflow(_) {
      expect numbering is :consecutive_from(first) and first > Int.max_value() - 5
      return
    }

    sent.extend(parts.records)
  }

  for number in 1..=6 {
    came_whole = files.any(arrivals => arrivals.any(it => it.number == number and it.is_whole))
    expect sent.count(line => line == "D,{number}") == Int(came_whole)
  }
}
END
stet test
