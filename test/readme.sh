#!/bin/sh
# Callers copy the README's example, so this tries it as they would, in a project of its own. Such a
# project proves some of the package's claims again, and a proof can pass here and fail there.
set -eu

package=$PWD
scratch=$(mktemp -d)
trap 'rm -rf "$scratch"' EXIT

stet new "$scratch/user" tool empty
cd "$scratch/user"
stet add "$package" acme/envelopes
sed -n '/^```stet$/,/^```$/p' "$package/README.md" | sed '1d;$d' > src/main.stet

cat > src/main.tests <<'END'
type Number = Int where 1 <= it <= 6
type Arrival { number: Number, is_whole: Bool }

test "each batch that arrives whole is paid once, however it's resent" (
  numbering: envelopes.Numbering,
  arrivals: List<Arrival>,
) {
  var lines = List<Text>()
  for arrival in arrivals {
    lines.extend(["H,{arrival.number}", "D,5"])
    if arrival.is_whole { lines.push("T,{arrival.number},5") }
  }

  layout = Layout([Level { name: "batch", controls: [Control("total", :sum("amount"))], numbering }])
  paid = batches_to_pay(envelopes.check(layout, lines, classify))
  for number in 1..=6 {
    came_whole = arrivals.any(arrival => arrival.number == number and arrival.is_whole)
    expect paid.count(batch => batch.sequence == number) == Int(came_whole)
  }
}
END
stet test

# The comments in the example's main are the lines that it prints.
sed -n 's|^  // ||p' src/main.stet > "$scratch/expected"
stet run src/main.stet > "$scratch/printed"
diff "$scratch/expected" "$scratch/printed"

stet prove
