#!/bin/sh
# Reviews a study with very many unlisted files of names. Listing each in each activity would take
# 400 million entries. The study is exempt, so it needs no redesigns.
. "$(dirname "$0")/helpers.sh"
count=20000

cat > study.json <<END
{
  "title": "Many lists",
  "teams": ["lab"],
  "codes": [],
  "groups": {"pupils": {"populations": ["children"]}},
  "files": {$(for_each $count '"list #": {"fields": ["name"], "codes": [], "holders": ["lab"]}' | commas)},
  "activities": {
    $(for_each $count '"a#": {"kind": "records_review", "groups": ["pupils"], "features": [], "files": []}' | commas)
  }
}
END

timeout 10 "$PROGRAM" "$examples/tables.json" study.json > report
grep -qx 'Recommended review: exempt' report
grep -qx '  If an activity listed one of these, the study could need full review.' report
[ "$(grep -c '^  "list [0-9]*", held by lab$' report)" = "$count" ]

# It needs none if its funder sets the level, either.
sed 's/"title"/"funder_level": "limited", &/' study.json > funded.json
timeout 10 "$PROGRAM" "$examples/tables.json" funded.json > report
grep -qx 'Recommended review: limited (set by the funder)' report
grep -qx '  If an activity listed one of these, the study could need full review.' report
