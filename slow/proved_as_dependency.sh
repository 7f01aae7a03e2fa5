#!/bin/sh
# Adds the package to a new project, and proves its claims there. A proof can hold in this folder
# and still fail in a user's project. Run it from the package's top, after changing a proof.
set -eu

package=$PWD
scratch=$(mktemp -d)
trap 'rm -rf "$scratch"' EXIT

stet new "$scratch/user" tool empty
cd "$scratch/user"
stet add "$package" local/symmetry
stet prove deps
