#!/bin/sh
# Adds the package to a new project, as README.md says to, and then runs any command that's given
# there. That project proves claims again without proofs/found, so one that needs a long search can
# pass here and fail there.
set -e

package=$PWD
scratch=$(mktemp -d)
trap 'rm -rf "$scratch"' EXIT

# A cache may keep a proof through edits that a new machine wouldn't find.
export STET_CACHE="$scratch/cache"

cd "$scratch"
stet new user tool empty
cd user
stet add "$package" ui/carousel
"$@"
