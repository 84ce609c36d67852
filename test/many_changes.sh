#!/bin/sh
# Reviews a study far larger than a real one. Each of its activities has its own key file, so each
# needs its own change.
. "$(dirname "$0")/helpers.sh"
count=200

cat > study.json <<END
{
  "title": "Large",
  "teams": ["lab"],
  "codes": [$(for_each $count '"c#"' | commas)],
  "groups": {"pupils": {"populations": ["children"]}},
  "files": {
    $(for_each $count '"key #": {"fields": ["name"], "codes": ["c#"], "holders": ["lab"]}' | commas),
    $(for_each $count '"answers #": {"fields": ["drug_use"], "codes": ["c#"], "holders": ["lab"]}' | commas)
  },
  "activities": {
    $(for_each $count '"a#": {"kind": "survey", "groups": ["pupils"], "features": [], "files": ["answers #"]}' | commas)
  }
}
END

timeout 50 "$PROGRAM" "$examples/tables.json" study.json > report
grep -qx 'Recommended review: full' report
grep -qx '  pupils: parental permission, assent, data authorization' report
[ "$(grep -c 'lab can identify' report)" = "$count" ]
[ "$(grep -c 'Option ., for limited' report)" = 4 ]
[ "$(grep -c 'leave it with a new custodian' report)" = "$count" ]
[ "$(grep -c ': full, with sensitive and identifiable data' report)" = "$count" ]
[ "$(grep -c '^  "key [0-9]*", held by lab$' report)" = "$count" ]

# A funder's limited review leaves the redesigns as they are, and its full review needs none.
sed 's/"title"/"funder_level": "limited", &/' study.json > funded.json
timeout 50 "$PROGRAM" "$examples/tables.json" funded.json > funded
[ "$(sed -n 3p funded)" = 'The funder asks for limited review, but the activities need more.' ]
sed 3d funded | diff report -

sed 's/"title"/"funder_level": "full", &/' study.json > funded.json
timeout 10 "$PROGRAM" "$examples/tables.json" funded.json > report
grep -qx 'Recommended review: full (set by the funder)' report
[ "$(tail -n 1 report)" = '  pupils: parental permission, assent, data authorization' ]
