#!/bin/sh
# Uses the library as someone else's project would.
set -eu
library=$(cd "$(dirname "$0")/.." && pwd)
scratch=$(mktemp -d)
trap 'rm -rf "$scratch"' EXIT

stet new "$scratch/grants" tool empty
cd "$scratch/grants"
stet add "$library" ethics/review_level

# README.md's example has to work there as it's written.
sed -n '/^```stet$/,/^```$/{/^```/!p;}' "$library/README.md" > src/example.stet
cp "$library/examples/tables.json" "$library/examples/study.json" src
cat > src/main.stet <<'END'
import ./example

const tables: Str = embed "tables.json"
const study: Str = embed "study.json"

fn main() {
  for description in [
    Text(study),
    study.replace("mental_health", "opinions"),
    study.replace("email", "e-mail"),
  ] {
    Console.print("{example.needs_full_review(tables, description)}" catch e { "{e}" })
  }
}
END

stet run src/main.stet > answers
diff - answers <<'END'
true
false
file "roster": "e-mail" isn't a declared field
END
