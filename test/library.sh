#!/bin/sh
# Uses the library as someone else's project would.
. "$(dirname "$0")/helpers.sh"

stet new grants tool empty
cd grants
stet add "$project" ethics/review_level

# README.md's example has to work there as it's written.
sed -n '/^```stet$/,/^```$/{/^```/!p;}' "$project/README.md" > src/example.stet
cp "$examples/tables.json" "$examples/study.json" src
cat > src/survey.json <<'END'
{
  "title": "Drug survey",
  "funder_level": "full",
  "teams": ["lab"],
  "codes": [],
  "groups": {"students": {"populations": ["adults"]}},
  "files": {"answers": {"fields": ["drug_use"], "codes": [], "holders": ["lab"]}},
  "activities": {
    "survey": {"kind": "survey", "groups": ["students"], "features": [], "files": ["answers"]}
  }
}
END

cat > src/main.stet <<'END'
import ethics/review_level
import ./example

const tables: Str = embed "tables.json"
const study: Str = embed "study.json"
const survey: Str = embed "survey.json"

fn print_level(tables_json: Str, study_json: Str) {
  level = review_level.review(
    review_level.read_tables(tables_json),
    review_level.read_study(study_json),
  ).level.name catch e { return Console.print("{e}") }
  Console.print(level)
}

fn main() {
  for description in [
    Text(study),
    study.replace("mental_health", "opinions"),
    study.replace("email", "e-mail"),
  ] {
    Console.print("{example.needs_full_review(tables, description)}" catch e { "{e}" })
  }

  print_level(tables, survey)
  print_level(tables, survey.replace("funder_level", "funder-level"))
  print_level(tables.replace(`"populations": ["children"]`, `"population": ["children"]`), survey)
}
END

stet run src/main.stet > answers
diff - answers <<'END'
true
false
file "roster": "e-mail" isn't a declared field
full
funder-level: line 3: funder-level isn't allowed here. Did you mean funder_level?
forms.parental permission[0].population: line 59: population isn't allowed here. Did you mean populations?
END
