#!/bin/sh
# Adds the package to a new project, and runs the README's example there.
set -eu

package=$PWD
scratch=$(mktemp -d)
trap 'rm -rf "$scratch"' EXIT

stet new "$scratch/user" tool empty
cd "$scratch/user"
stet add "$package" local/symmetry

awk '/^```/ { is_example = ($0 == "```stet"); next } is_example' "$package/README.md" > src/main.stet
stet run src/main.stet > "$scratch/printed"
diff - "$scratch/printed" <<'END'
(a1^6 + 3 a1^2 a2^2 + 4 a2^3 + 2 a3^2 + 2 a6) / 12
92
11
22
8
56
14
5
24
[2, 0, 1] is missing
END
