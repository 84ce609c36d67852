#!/bin/sh
# Checks how the work grows when a study doubles in size. The work is counted and not timed, so the
# machine's speed doesn't matter.
set -eu
cd "$(dirname "$0")/.."

# The function, called for this case, has to take less than this many times the work.
grows_less_than() {
  stet eval src/redesigns.tests --cost "$2(:$3, each(200, 400))" | awk -v most="$1" -v name="$3" '
    /cost for 200:/ { small = $4 }
    /cost for 400:/ { large = $4 }
    END { print name, small, large; exit !(0 < small && small < large && large < most * small) }
  '
}

# Twice the changes take about four times the work, and not eight.
for need in drop_activity exclude_group remove_feature remove_holder remove_code remove_field \
  break_combination; do
  grows_less_than 4.5 most_changes "$need"
done

# Twice the questions take about twice the work, and not four times.
for questions in sensitive identifying sensitive_and_identifying ordinary_and_identifying mixed; do
  grows_less_than 2.25 most_removals "$questions"
done
