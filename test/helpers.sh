# What the scripts share. Each reads this first, which moves it to a folder of its own that's removed
# when it ends. This file has no #! line, so it isn't run as a test.
set -eu
project=$(cd "$(dirname "$0")/.." && pwd)
examples=$project/examples
scratch=$(mktemp -d)
trap 'rm -rf "$scratch"' EXIT
cd "$scratch"

# for_each COUNT TEMPLATE prints a line for each number from 1 to COUNT, with that in place of #.
for_each() { seq "$1" | sed "s/.*/$(echo "$2" | tr '#' '&')/"; }

# Joins the lines of its input, as the items of a JSON list or object.
commas() { paste -sd, -; }
