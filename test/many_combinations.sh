#!/bin/sh
# Reviews a study in which very many files complete a combination through the same two others. A
# search from each in turn would visit 400 million files.
. "$(dirname "$0")/helpers.sh"
count=20000

cat > study.json <<END
{
  "title": "Many marks",
  "teams": ["lab"],
  "codes": ["pid"],
  "groups": {"pupils": {"populations": ["children"]}},
  "files": {
    $(for_each $count '"marks #": {"fields": ["test_score", "sex"], "codes": ["pid"], "holders": ["lab"]}' | commas),
    "visits": {"fields": ["device_id", "birth_date"], "codes": ["pid"], "holders": ["lab"]},
    "parcels": {"fields": ["device_id", "postcode"], "codes": [], "holders": ["lab"]}
  },
  "activities": {
    $(for_each $count '"a#": {"kind": "classroom_test", "groups": ["pupils"], "features": [], "files": ["marks #"]}' | commas)
  }
}
END

timeout 10 "$PROGRAM" "$examples/tables.json" study.json > report
grep -qx 'Recommended review: exempt' report
[ "$(grep -cx '    identified by the combination: birth and place' report)" = "$count" ]
[ "$(grep -cx '        joined by device_id to "parcels"' report)" = "$count" ]
