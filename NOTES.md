# Notes

## Open questions
SPEC.md is a brief. Each question has the answer that the program gives today.

- **What are the institution's tables?** None were given, so they are an input. Those in examples/
  are made up, and an ethics office has to write its own.
- **Can ordinary fields identify someone together,** as a birth date and a postcode can? Not here.
  The tables class each field by itself, so a field that's risky in combination has to be classed as
  identifying or linking.
- **Do teams work together?** No. If it takes the files of two teams to reach a name, the data counts
  as de-identified. Two teams that share staff have to be declared as one.
- **Whose level decides a group's forms?** The whole study's, even if the group only takes part in an
  exempt activity, since the study is reviewed as a whole.
- **Should a list of names count if no activity lists it?** It doesn't, unless answers can be joined
  to it. So a review of children's records can be exempt with such a list, and need full review once
  the activity lists it. The alternative is to refuse a file of names that's in no activity and
  shares no key with another file.
- **May a group need no form at all?** Yes, at any level, if it sets off no trigger. So a gap in the
  tables reads as "none". The alternative is to refuse that above exempt review.
- **Should a redesign split a group?** It doesn't, since "children, prisoners" may mean people who
  are both. So it leaves out a whole group, or drops an activity, where leaving out some people
  might do.
- **Should names that mix alphabets be refused?** They aren't, so "lab" with a Cyrillic "a" is
  another team, and a key that it holds isn't counted against the lab.
- **Should the report quote every name?** It doesn't, so the forms "assent" and "assent, written"
  read as if assent were listed twice. `--json` keeps them apart.

## Rules that must always hold
1. A study's level is never lower than that of any activity within it.
2. Data counts as identifiable whenever one team can join it to names through the declared files,
   however long the chain, and only then.
3. No activity escapes full review unless it meets every condition of an exemption category.
4. Each required form is listed exactly once per participant group, and no other form is listed.
5. A suggested redesign really gives the level that it promises.
6. A description with an undeclared name or a missing part is refused, and gets no level.

## Other rules
- Names are compared exactly, and have to be declared. A name with nothing to see is refused, and so
  are two declared names that differ only in case, in invisible characters, in the spaces around
  them, or in the kind or number of spaces between their words.
- A code can't have the name of a field in the tables, even with those differences, since that could
  hide an identifier.
- A study needs an activity, an activity a group, a group a population, and a file a holder. An
  activity may have no files.
- Every group has to be in an activity, and so does every file with a sensitive or ordinary field. A
  key or a contact list doesn't, and the report only says who can identify the activities' files.
- A category's level can't be full. A form needs a trigger, and a trigger's lists can't be empty.
- A group that sets off no trigger is listed with no forms.
- For each lower level there are up to five redesigns, the nearest level first: separate the files,
  cut the links, remove the names, remove the sensitive fields, or narrow the activities. Each needs
  all of its changes, but may not be the smallest possible.
- A redesign drops an activity only if no category at that level could take it with any one of its
  groups, and never drops them all. It never splits a group or changes an activity's kind, and a
  report with no redesigns says so.
- A redesign may hand a key to a new custodian, who holds nothing else. It never does so with answers.
- In the report, a control character in a name is shown as U+FFFD. A category for another kind of
  activity is reported as just that, and `--json` has its other unmet conditions.
