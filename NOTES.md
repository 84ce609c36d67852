# Notes

## Open questions
None.

## Rules that must always hold
1. A study's level is never lower than that of any activity within it.
2. Data counts as identifiable exactly when one team can join it to names, or to every field of one
   combination, through the declared files, however long the chains and however the fields are spread.
3. No activity escapes full review unless it meets every condition of an exemption category.
4. Each required form is listed exactly once per participant group, and no other form is listed.
5. Making a redesign's listed changes gives the level that it promises. Nothing else leaves the study
   but the dropped activities' answers, the files that this alone leaves with no field and fewer than
   two codes, and groups that are in no activity.
6. A description with an undeclared name or a missing part is refused, and gets no level. Only
   `funder_level` may be left out.
7. Every file that has names, or a whole combination by itself, shows in the review: in a connection
   if an activity lists it, and otherwise exactly once among the unlisted files of names.
8. However the activities were to list the unlisted files of names, the study's level wouldn't be
   higher than the level if listed, which is its level if every activity listed them all.
9. Each combination that a review shows is real: the team can make the listed joins, and each field
   is in the file that's given.
10. Adding a combination to the tables never lowers the level of a study or an activity.
11. A study never gets less review than its funder asks for.
12. A study that gives no funder's level is reviewed by its activities alone, and neither its report
    nor its JSON says anything of a funder.
13. No redesign gives anybody answers that they didn't already hold.
14. Every revised study is accepted when it's reviewed again.

## Other rules
- Names are compared exactly, and have to be declared. A name with nothing to see is refused, and so
  are two declared names that differ only in case, in invisible characters, in the spaces around
  them, or in the kind or number of spaces between their words.
- The invisible characters are Unicode's default ignorable ones, control characters that aren't
  spaces, and the blank Braille cell. The letters i, I, ı and İ count as one.
- Two teams or two codes are also refused if they have the same letters, with their accents, and the
  same digits, in order and ignoring case. One with no letter or digit is blank. A digit is 0 to 9 in
  any script, so "²" and "Ⅱ" aren't digits. Spaces and punctuation still tell other names apart.
- A code can't have the letters and digits of a field in the tables, since that could hide an
  identifier.
- A study needs an activity, an activity a group, a group a population, and a file a holder. An
  activity may have no files.
- Every group has to be in an activity, and so does every file with a sensitive or ordinary field. A
  key, a contact list or a file of indirect fields doesn't, and then counts toward the level only
  where answers can be joined to it. Connections start only at the activities' files.
- The unlisted files of names come in the study's order, even if a connection ends at one. Each has
  all its holders, its identifying fields and those of each combination that it has whole, once each
  and in its own order, and no other fields. The report has them just before "Activities", with no
  section if there are none, and gives the level if listed only if it's higher than the recommended
  one.
- A combination has two or more declared fields of any class, with none repeated. Every indirect
  field has to be in one, even if it's in another class too. Two combinations may have the same
  fields.
- Only codes and linking fields join files. Sharing a combination, in part or whole, doesn't.
- A connection gives a combination only if its team can't reach an identifying field, however far
  off. It's the first in the tables that the team can complete, even if a later one is nearer. Each
  field comes from the file that's fewest joins away, or on a tie the first in the study.
- Teams don't pool their files. If it takes the files of two teams to reach a name or to complete a
  combination, the data counts as de-identified, so two teams that share staff have to be declared
  as one.
- A category's level can't be full. A form needs a trigger, and a trigger's lists can't be empty.
- A group's forms go by the whole study's level, even if it only takes part in an exempt activity.
- The funder sets the level if it asks for at least as much as every activity needs, so it does on a
  tie. A `funder_level` of null counts as left out.
- If an activity needs more review than the funder asks for, the study gets the activities' level and
  its forms. The report doesn't say "(set by the funder)", and its third line gives the funder's
  level. Redesigns go down to that level, and no lower.
- For each lower level that the funder allows there are up to five redesigns, the nearest level
  first: separate the files, cut the links, remove the names, remove the sensitive fields, or narrow
  the activities. Each needs all of its changes, but may not be the smallest possible. Separating
  files and cutting links can break up a combination, and removing the names can remove a
  combination's field, of any class.
- A redesign drops an activity only if no category at that level could take it with any one of its
  groups, and never drops them all. It never splits a group, or changes an activity's kind or the
  funder's level. A report with no redesigns says so, unless the study is exempt or the funder sets
  its level.
- A dropped activity's answers include a field that's also identifying or linking, such as genome. A
  file that had no answers always stays, and so does one that only other changes leave empty.
- A redesign may hand a key to a new custodian, who holds nothing else. If its name would count as
  another team's, it gets a number, as in "a new custodian of HIV- (2)".
- In the report, a control character in a name is shown as U+FFFD. A category for another kind of
  activity is reported as just that, and `--json` has its other unmet conditions.
- The report quotes the names of files, and of activities in a change, and no others. So the forms
  "assent" and "assent, written" read as if assent were listed twice. `--json` keeps them apart.
