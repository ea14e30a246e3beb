#!/bin/sh
# Callers copy the README's example, so this tries it as they would, in a project of its own. Such a
# project proves some of the package's claims again, and a proof can pass here and fail there.
set -eu

package=$PWD
scratch=$(mktemp -d)
trap 'rm -rf "$scratch"' EXIT

stet new "$scratch/user" tool empty
cd "$scratch/user"
stet add "$package" acme/envelopes
sed -n '/^```stet$/,/^```$/p' "$package/README.md" | sed '1d;$d' > src/main.stet

# The comments in the example's main are the lines that it prints.
sed -n 's|^  // ||p' src/main.stet > "$scratch/expected"
stet run src/main.stet > "$scratch/printed"
diff "$scratch/expected" "$scratch/printed"

stet prove
