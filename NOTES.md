# Notes

## Open questions
None.

## Rules that must always hold
1. A study's level is never lower than that of any activity within it, or than its funder asks for.
2. Data counts as identifiable exactly when one team can join it to names, or to every field of one
   combination, through the declared files, however long the chains and however the fields are
   spread. So each combination that a review shows is real: the team can make the listed joins, and
   each field is in the file that's given.
3. No activity escapes full review unless it meets every condition of an exemption category.
4. Adding a combination to the tables never lowers the level of a study or an activity.
5. Each required form is listed exactly once per participant group, and no other form is listed.
6. Every file of names shows in the review: in a connection if an activity lists it, and otherwise
   exactly once among the unlisted files of names.
7. However the activities were to list the unlisted files of names, the study's level wouldn't be
   higher than the level if listed, which is its level if every activity listed them all.
8. Making a redesign's listed changes gives a study that's accepted, at the level that it promises.
   Nothing else leaves the study but the dropped activities' answers, the files that this alone
   leaves with no field and fewer than two codes, and groups that are in no activity.
9. No redesign gives anybody answers that they didn't already hold.
10. A description with an undeclared name or a missing part is refused, and gets no level. Only
    `funder_level` may be left out.

## Other rules
These are the ones that neither SPEC.md nor README.md gives.

- A name that's used has to match its declaration exactly. A name with nothing to see is blank. Two
  declared names differ only in spacing if that's in the spaces around them, or in the kind or
  number of spaces between their words. The invisible characters are Unicode's default ignorable
  ones, control characters that aren't spaces, and the blank Braille cell. The letters i, I, ı and İ
  count as one.
- In a team or a code, letters count with their accents, and letters and digits count in order. One
  with no letter or digit is blank. A digit is 0 to 9 in any script, so "²" and "Ⅱ" aren't digits.
- An activity needs a group, a group a population, and a file a holder. An activity may have no
  files. A `funder_level` of null counts as left out.
- A category's level can't be full. A form needs a trigger, and a trigger's lists can't be empty. An
  indirect field has to be in a combination even if it's in another class too. Two combinations may
  have the same fields.
- The unlisted files of names come in the study's order, even if a connection ends at one, and each
  has its fields in its own order. The report has them just before "Activities", with no section if
  there are none.
- A redesign that separates files or cuts links can break up a combination, and one that removes the
  names can remove a combination's field, of any class. A report with no redesigns says so, unless
  the study is exempt or the funder sets its level.
- A dropped activity's answers include a field that's also identifying or linking, such as genome. A
  file that had no answers always stays, even if it's empty.
- If a custodian's name would count as another team's, it gets a number, as in "a new custodian of
  HIV- (2)".
- In the report, a control character in a name is shown as U+FFFD. A category for another kind of
  activity is reported as just that, and `--json` has its other unmet conditions.
- The report quotes the names of files, and of activities in a change, and no others. So the forms
  "assent" and "assent, written" read as if assent were listed twice. `--json` keeps them apart.
