#!/bin/sh
# Reviews a study far larger than a real one. Each of its 200 activities has its own key, so each
# needs its own change.
set -eu
count=200
examples=$(cd "$(dirname "$0")/../examples" && pwd)
scratch=$(mktemp -d)
trap 'rm -rf "$scratch"' EXIT
cd "$scratch"

# Prints the template once for each activity, with its number in place of #, and commas between.
for_each() {
  seq "$count" | sed "s/.*/$(echo "$1" | tr '#' '&')/; \$!s/\$/,/"
}

cat > study.json <<END
{
  "title": "Large",
  "teams": ["lab"],
  "codes": [$(for_each '"c#"')],
  "groups": {"pupils": {"populations": ["children"]}},
  "files": {
    $(for_each '"key #": {"fields": ["name"], "codes": ["c#"], "holders": ["lab"]}'),
    $(for_each '"answers #": {"fields": ["drug_use"], "codes": ["c#"], "holders": ["lab"]}')
  },
  "activities": {
    $(for_each '"a#": {"kind": "survey", "groups": ["pupils"], "features": [], "files": ["answers #"]}')
  }
}
END

timeout 50 "$PROGRAM" "$examples/tables.json" study.json > report
grep -qx 'Recommended review: full' report
grep -qx '  pupils: parental permission, assent, data authorization' report
[ "$(grep -c 'lab can identify' report)" = "$count" ]
[ "$(grep -c 'Option ., for limited' report)" = 4 ]
[ "$(grep -c 'leave it with a new custodian' report)" = "$count" ]
[ "$(grep -c ': full, with sensitive and identifiable data' report)" = "$count" ]
[ "$(grep -c '^  "key [0-9]*", held by lab$' report)" = "$count" ]

# A funder's limited review leaves the redesigns as they are, and its full review needs none.
sed 's/"title"/"funder_level": "limited", &/' study.json > funded.json
timeout 50 "$PROGRAM" "$examples/tables.json" funded.json > funded
[ "$(sed -n 3p funded)" = 'The funder asks for limited review, but the activities need more.' ]
sed 3d funded | diff report -

sed 's/"title"/"funder_level": "full", &/' study.json > funded.json
timeout 10 "$PROGRAM" "$examples/tables.json" funded.json > report
grep -qx 'Recommended review: full (set by the funder)' report
[ "$(tail -n 1 report)" = '  pupils: parental permission, assent, data authorization' ]

# An exempt study needs no redesigns, so it can be far larger. Listing each of these files of names
# in each activity would take 400 million entries.
count=20000
cat > study.json <<END
{
  "title": "Many lists",
  "teams": ["lab"],
  "codes": [],
  "groups": {"pupils": {"populations": ["children"]}},
  "files": {$(for_each '"list #": {"fields": ["name"], "codes": [], "holders": ["lab"]}')},
  "activities": {
    $(for_each '"a#": {"kind": "records_review", "groups": ["pupils"], "features": [], "files": []}')
  }
}
END

timeout 10 "$PROGRAM" "$examples/tables.json" study.json > report
grep -qx 'Recommended review: exempt' report
grep -qx '  If an activity listed one of these, the study could need full review.' report
[ "$(grep -c '^  "list [0-9]*", held by lab$' report)" = "$count" ]

# Nor does one whose funder sets the level.
sed 's/"title"/"funder_level": "limited", &/' study.json > funded.json
timeout 10 "$PROGRAM" "$examples/tables.json" funded.json > report
grep -qx 'Recommended review: limited (set by the funder)' report
grep -qx '  If an activity listed one of these, the study could need full review.' report

# Each of these files completes a combination through the same two others. A search from each in
# turn would visit 400 million files.
cat > study.json <<END
{
  "title": "Many marks",
  "teams": ["lab"],
  "codes": ["pid"],
  "groups": {"pupils": {"populations": ["children"]}},
  "files": {
    $(for_each '"marks #": {"fields": ["test_score", "sex"], "codes": ["pid"], "holders": ["lab"]}'),
    "visits": {"fields": ["device_id", "birth_date"], "codes": ["pid"], "holders": ["lab"]},
    "parcels": {"fields": ["device_id", "postcode"], "codes": [], "holders": ["lab"]}
  },
  "activities": {
    $(for_each '"a#": {"kind": "classroom_test", "groups": ["pupils"], "features": [], "files": ["marks #"]}')
  }
}
END

timeout 10 "$PROGRAM" "$examples/tables.json" study.json > report
grep -qx 'Recommended review: exempt' report
[ "$(grep -cx '    identified by the combination: birth and place' report)" = "$count" ]
[ "$(grep -cx '        joined by device_id to "parcels"' report)" = "$count" ]
