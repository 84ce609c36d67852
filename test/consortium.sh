#!/bin/sh
# Reviews studies with long questionnaires, where one option removes every question from every file.
. "$(dirname "$0")/helpers.sh"

# Each site alone holds its own roster, and its own answers to each wave of a survey of children.
check() {
  sites=$1 waves=$2 questions=$3
  items=$(for_each "$questions" '"q#"' | commas)
  sed "s/\"sensitive\": \[/&$items, /" "$examples/tables.json" > tables.json

  roster='"name", "birth_date", "postcode", "sex", "school"'
  files=$(for site in $(seq "$sites"); do
    rest="\"codes\": [\"pid\"], \"holders\": [\"site $site\"]"
    echo "\"site $site roster\": {\"fields\": [$roster], $rest}"
    for_each "$waves" "\"site $site wave #\": {\"fields\": [$items], $rest}"
  done | commas)

  activities=$(for wave in $(seq "$waves"); do
    listed=$(for_each "$sites" "\"site # wave $wave\"" | commas)
    echo "\"wave $wave\": {\"kind\": \"survey\", \"groups\": [\"pupils\"], \"features\": [], \"files\": [$listed]}"
  done | commas)

  cat > study.json <<END
{
  "title": "Cohort",
  "teams": [$(for_each "$sites" '"site #"' | commas)],
  "codes": ["pid"],
  "groups": {"pupils": {"populations": ["children"]}},
  "files": {$files},
  "activities": {$activities}
}
END

  {
    echo 'Design changes that would lower the level'
    echo '  Option 1, for limited review'
    for_each "$sites" '    keep "site # roster" from site #, and leave it with a new custodian of site # roster'
    echo '  Option 2, for limited review'
    for_each "$sites" '    remove the code pid from "site # roster"'
    echo '  Option 3, for limited review'
    for_each "$sites" '    remove the field name from "site # roster"'
    for_each "$sites" '    remove the field birth_date from "site # roster"'
    echo '  Option 4, for limited review'
    awk -v sites="$sites" -v waves="$waves" -v questions="$questions" 'BEGIN {
      for (s = 1; s <= sites; s++) for (w = 1; w <= waves; w++) for (q = 1; q <= questions; q++)
        printf "    remove the field q%d from \"site %d wave %d\"\n", q, s, w
    }'
  } > options

  timeout 10 "$PROGRAM" tables.json study.json > report
  grep -qx 'Recommended review: full' report
  sed -n '/^Design changes/,$p' report | cmp options -

  timeout 10 "$PROGRAM" tables.json study.json --json > review.json
  [ "$(grep -c '"change": ' review.json)" = "$(grep -c '^    ' options)" ]
}

check 20 10 200
check 1 20 1000
