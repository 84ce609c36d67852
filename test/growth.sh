#!/bin/sh
# Checks that a study twice the size takes about four times the work, and not eight. The work is
# counted and not timed, so the machine's speed doesn't matter.
set -eu
cd "$(dirname "$0")/.."

for need in drop_activity exclude_group remove_feature remove_holder remove_code remove_field \
  break_combination; do
  stet eval src/redesigns.tests --cost "most_changes(:$need, each(200, 400))" | awk -v need="$need" '
    /cost for 200:/ { small = $4 }
    /cost for 400:/ { large = $4 }
    END { print need, small, large; exit !(0 < small && small < large && large < 4.5 * small) }
  '
done
