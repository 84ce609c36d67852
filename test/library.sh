#!/bin/sh
# Uses the library as someone else's project would.
set -eu
library=$(cd "$(dirname "$0")/.." && pwd)
scratch=$(mktemp -d)
trap 'rm -rf "$scratch"' EXIT

stet new "$scratch/grants" tool empty
cd "$scratch/grants"
stet add "$library" ethics/review_level
