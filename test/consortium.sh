#!/bin/sh
# Reviews studies with long questionnaires, where one option removes every question from every file.
set -eu
examples=$(cd "$(dirname "$0")/../examples" && pwd)
scratch=$(mktemp -d)
trap 'rm -rf "$scratch"' EXIT
cd "$scratch"

# Prints the template for each number below the count, with the number in place of #, and commas
# between.
for_each() {
  seq 0 $(($1 - 1)) | sed "s/.*/$(echo "$2" | tr '#' '&')/" | paste -sd, -
}

# Each site alone holds its own roster, and its own answers to each wave of a survey of children.
check() {
  sites=$1 waves=$2 questions=$3
  items=$(for_each "$questions" '"q#"')
  sed "s/\"sensitive\": \[/&$items, /" "$examples/tables.json" > tables.json

  roster='"name", "birth_date", "postcode", "sex", "school"'
  files=$(for site in $(seq 0 $((sites - 1))); do
    rest="\"codes\": [\"pid\"], \"holders\": [\"site $site\"]"
    echo "\"site $site roster\": {\"fields\": [$roster], $rest}"
    for_each "$waves" "\"site $site wave #\": {\"fields\": [$items], $rest}"
  done | paste -sd, -)

  activities=$(for wave in $(seq 0 $((waves - 1))); do
    listed=$(for_each "$sites" "\"site # wave $wave\"")
    echo "\"wave $wave\": {\"kind\": \"survey\", \"groups\": [\"pupils\"], \"features\": [], \"files\": [$listed]}"
  done | paste -sd, -)

  cat > study.json <<END
{
  "title": "Cohort",
  "teams": [$(for_each "$sites" '"site #"')],
  "codes": ["pid"],
  "groups": {"pupils": {"populations": ["children"]}},
  "files": {$files},
  "activities": {$activities}
}
END

  # Prints the template for each site, with its number in place of #.
  for_sites() { seq 0 $((sites - 1)) | sed "s/.*/$(echo "$1" | tr '#' '&')/"; }
  {
    echo 'Design changes that would lower the level'
    echo '  Option 1, for limited review'
    for_sites '    keep "site # roster" from site #, and leave it with a new custodian of site # roster'
    echo '  Option 2, for limited review'
    for_sites '    remove the code pid from "site # roster"'
    echo '  Option 3, for limited review'
    for_sites '    remove the field name from "site # roster"'
    for_sites '    remove the field birth_date from "site # roster"'
    echo '  Option 4, for limited review'
    awk -v sites="$sites" -v waves="$waves" -v questions="$questions" 'BEGIN {
      for (s = 0; s < sites; s++) for (w = 0; w < waves; w++) for (q = 0; q < questions; q++)
        printf "    remove the field q%d from \"site %d wave %d\"\n", q, s, w
    }'
  } > options

  timeout 10 "$PROGRAM" tables.json study.json > report
  grep -qx 'Recommended review: full' report
  sed -n '/^Design changes/,$p' report | cmp options -

  timeout 10 "$PROGRAM" tables.json study.json --json > review.json
  [ "$(grep -c '"change": ' review.json)" = "$(grep -c '^    ' options)" ]
}

check 20 10 200
check 1 20 1000
