# Notes

## Open questions
None.

## Rules that must always hold
1. A study's level is never lower than that of any activity within it.
2. Data counts as identifiable whenever one team can join it to names through the declared files,
   however long the chain, and only then.
3. No activity escapes full review unless it meets every condition of an exemption category.
4. Each required form is listed exactly once per participant group, and no other form is listed.
5. A suggested redesign really gives the level that it promises.
6. A description with an undeclared name or a missing part is refused, and gets no level.
7. Every file that has names shows in the review: in a connection if an activity lists it, and
   otherwise exactly once among the unlisted files of names.
8. However the activities were to list the unlisted files of names, the study's level wouldn't be
   higher than the level if listed, which is its level if every activity listed them all.

## Other rules
- Names are compared exactly, and have to be declared. A name with nothing to see is refused, and so
  are two declared names that differ only in case, in invisible characters, in the spaces around
  them, or in the kind or number of spaces between their words.
- A code can't have the name of a field in the tables, even with those differences, since that could
  hide an identifier.
- A study needs an activity, an activity a group, a group a population, and a file a holder. An
  activity may have no files.
- Every group has to be in an activity, and so does every file with a sensitive or ordinary field. A
  key or a contact list doesn't, and then counts toward the level only where answers can be joined
  to it. Connections start only at the activities' files.
- The unlisted files of names come in the study's order, even if a connection ends at one. Each has
  all its holders and identifying fields, in its own order, and no other fields. The report has them
  just before "Activities", with no section if there are none, and gives the level if listed only
  if it's higher than the recommended one.
- Each field is classed by itself, for now. One that's risky in combination, as a birth date is with
  a postcode, has to be classed as identifying or linking.
- Teams don't pool their files. If it takes the files of two teams to reach a name, the data counts
  as de-identified, so two teams that share staff have to be declared as one.
- A category's level can't be full. A form needs a trigger, and a trigger's lists can't be empty.
- A group's forms go by the whole study's level, even if it only takes part in an exempt activity.
- For each lower level there are up to five redesigns, the nearest level first: separate the files,
  cut the links, remove the names, remove the sensitive fields, or narrow the activities. Each needs
  all of its changes, but may not be the smallest possible.
- A redesign drops an activity only if no category at that level could take it with any one of its
  groups, and never drops them all. It never splits a group or changes an activity's kind, and a
  report with no redesigns says so.
- A redesign may hand a key to a new custodian, who holds nothing else. It never does so with answers.
- In the report, a control character in a name is shown as U+FFFD. A category for another kind of
  activity is reported as just that, and `--json` has its other unmet conditions.
- The report quotes the names of files, and of activities in a change, and no others. So the forms
  "assent" and "assent, written" read as if assent were listed twice. `--json` keeps them apart.
