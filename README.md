# review-level

A university's grants office can't release funds until a study has had the right ethics review. This
program reads the researchers' description of a planned study and the institution's own tables, and
recommends exempt, limited or full review. It also says who could connect answers to names, which
consent forms each participant group needs, and which design changes would lower the level. It's a
library in Stet, with a small command.

The recommendation is only as good as the description, so read
[what the office has to check by hand](#what-the-office-has-to-check-by-hand) before you rely on it.

## Reviewing a study

From this folder, build the command, and then give it the tables and a study:

    stet build src/review-level/main.stet -o tmp/review-level
    tmp/review-level examples/tables.json examples/study.json

The report starts like this:

```text
Study: Sleep and mood in students
Recommended review: full

Who can connect data to names
  sleep lab can identify "diary entries"
    sensitive fields: mental_health
    joined by device_id to "device log"
    joined by participant_id to "roster"
    identified by: name, email

Names that no activity lists
  "roster", held by sleep lab
    identified by: name, email
```

This study needs full review because children answer questions on mental health, and the sleep lab
can follow a device's id and then a code from those answers to their names. The rest of the report
tests each activity against each exemption category, lists each group's forms, and offers nine ways
to lower the level. The whole of it is in [examples/report.txt](examples/report.txt).

Add `--json` to get the whole review as JSON. The exit code is 0 for a review of any level, 1 for a
mistake in a file, 2 for a wrong command line or a file that can't be read, and 3 if output was
lost.

## Describing a study

[examples/study.json](examples/study.json) has every required part. Only `funder_level` may be left
out.

| Part | What it has |
|-|-|
| `title` | The study's name |
| `teams`, `codes` | The teams and the linking codes that the files may name |
| `groups` | Each participant group's `populations` |
| `files` | Each file's `fields`, `codes` and `holders` |
| `activities` | Each activity's `kind`, `groups`, `features`, and the `files` that have its data |
| `funder_level` | Optional. The level that the award asks for: `exempt`, `limited` or `full` |

Every group has to be in an activity. So does every file with *answers*, which are the fields that
the tables class as sensitive or ordinary. Other files needn't be, such as a contact list, or a
*key file* that ties codes to names.

Each name has to be declared, and spelled one way. Two that differ only in case, spacing or
invisible characters are refused. Teams and codes are compared by their letters and digits alone, so
"participant id" can't be declared beside "participant_id", and "student number" can't be a code if
student_number is a field. [NOTES.md](NOTES.md) has the finer rules.

## Writing the tables

[examples/tables.json](examples/tables.json) is made up, and isn't any institution's policy.

| Part | What it has |
|-|-|
| `fields` | The `identifying`, `linking`, `sensitive` and `ordinary` fields. One can be in several lists, and an answer that also identifies, such as a video, should be |
| `fields.combinations` | Optional. Named lists of fields that identify a person together, as in `"school year": ["school", "birth_date"]`. Each has two or more declared fields, of any class, with none repeated |
| `fields.indirect` | Optional. The fields that matter only in combination, each of which has to be in one. Unless it's in another class too, such a field doesn't join files and isn't an answer |
| `activity_kinds`, `populations`, `features` | The other words that a study may use |
| `categories` | Each category's `level`, its `max_exposure`, and the `activity_kinds`, `populations` and `features` that it allows |
| `forms` | Each form's triggers. One may have `populations`, `activity_kinds`, `features`, `min_exposure`, `min_level` and `max_level` |

## How a study is judged

A team can join two files that it holds if they share a *key*, which is a code or a linking field. A
file is identifiable if one team can get from it, by any number of joins, to an identifying field or
to every field of one combination. An activity's *exposure* is `deidentified` if none of its files
is identifiable, `sensitive_identifiable` if one that is has a sensitive field, and otherwise
`identifiable`.

An activity gets the lowest level among the categories that allow everything about it, and full
review if none does. The study gets the highest of its activities' levels, unless its funder asks
for more.

A group needs a form if, in some activity of that group, all the conditions of one of the form's
triggers hold. A list in a trigger is met by any one of its names. A trigger's levels are compared
with the whole study's, even if the group only takes part in an exempt activity.

### Who can connect data to names

A review has a *connection* for each team that can identify one of an activity's files. If the team
can reach an identifying field, however far off, the connection gives the joins that lead there.
Otherwise it gives the first combination in the tables that the team can complete. Each field comes
from the file that's fewest joins away, or on a tie the first in the study:

      lab can identify "answers"
        sensitive fields: drug_use
        identified by the combination: birth and place
          birth_date in "visits"
            joined by pid to "visits"
          postcode in "parcels"
            joined by pid to "visits"
            joined by device_id to "parcels"
          sex in "answers"

In the JSON and the library's review, such a connection has empty `joins` and `identifying_fields`,
and a `combination` with its `name` and `sources`. Each source has its `field`, `file` and `joins`.
Other connections have no `combination`.

### Names that no activity lists

A *file of names* has an identifying field, or a whole combination by itself. If no activity lists
it, it counts toward the level only where answers can be joined to it, but the review still shows
it. It's under this heading in the report, and in `unlisted_names` in the JSON and the library's
review, with its `file`, `holders` and `identifying_fields`. Those include the fields of each
combination that it has whole.

The *level if listed*, or `level_if_listed`, is the level that the study would have if every
activity listed all of those files. It's the study's own level if there are none. The report gives
it only if it's higher than the recommended one.

### Redesigns

A *redesign* is a set of changes that together would lower the study's level. The report lists each
as an option. With `--json`, each also has its revised study, ready to save and review again.

There are up to five redesigns for each lower level, and the nearest level comes first. They try in
turn to separate the files, cut the links, remove the names, remove the sensitive fields, and narrow
the activities. So a change may take a file from a team, remove a code or a field from a file, or
leave a group or a feature out of an activity. A file with no answers may go to a new *custodian*, a
team that holds nothing else. A redesign needs all of its changes, but it may not be the smallest
possible. It never splits a group, or changes an activity's kind.

A redesign drops an activity only if no category at its level or below could take that activity with
any one of its groups, and it never drops them all. Dropping an activity removes only its answers,
so each file that no remaining activity lists loses its sensitive and ordinary fields. The whole
file goes only if that alone leaves it with no field and fewer than two codes. Otherwise it stays,
with its other fields, codes and holders, and counts as any key file does. So the same redesign may
change it further, or hand it to a custodian.

### A funder's level

If an award names the level of review, add it beside the study's other parts:

    "title": "Drug survey",
    "funder_level": "limited",

If that's at least as much as every activity needs, the study is recommended for that level, and
each group's forms go by it. The report says so:

    Recommended review: limited (set by the funder)

Each activity keeps its own level, exposure and verdicts. The level if listed is never below the
funder's. No change of design alters an award, so there are no redesigns, and the report leaves out
that section. The JSON and the library's review have `funder_level` as the study gave it, and the
JSON leaves it out if the study does.

A funder can't lower a level. If an activity needs more review than the funder asks for, the study
gets that activity's level and its forms. Its redesigns go down to the funder's level, and no lower.
The report's third line shows that the two disagree:

    Recommended review: limited
    The funder asks for exempt review, but the activities need more.

## What the office has to check by hand

- Nothing can check that a description is true. A file, a holder or a funder's level that isn't
  declared isn't seen, and nor is a combination that the tables leave out.
- Teams never pool their files. If it takes the files of two teams to reach a name or to complete a
  combination, the data counts as de-identified. So two teams that share staff have to be declared
  as one.
- Look-alike letters of another alphabet or width get through, and so do different words for one
  thing. So "lab" with a Cyrillic "a", or "laboratory", can be declared as another team, and a key
  file that it holds isn't counted against the lab.
- Shared indirect fields don't join two files, even where a person could match the rows. Only codes
  and linking fields do. So answers aren't joined to a roster because both have birth_date and
  postcode, or even because both have a whole combination.
- A combination that's only whole across several unlisted files isn't among the names that no
  activity lists, and doesn't count for the level if listed. It still counts wherever an activity's
  file can be joined to it.
- An activity's features and its files aren't checked against each other. A recorded interview that
  lists no files counts as de-identified. One that lists a file of videos, but not the feature
  "recording", gets no recording release.
- A group may get no form, at any level. "none" in the report only means that no trigger was set
  off, as a gap in the tables can cause. It isn't a waiver of consent.
- A redesign doesn't give its own level if listed. Reviewing its revised study does.

## Using the library

To use the library in another Stet project, run `stet add THIS_FOLDER ethics/review_level` there.
[review_level.stet](review_level.stet) lists all that it offers. Its `review` uses no files or
network, and fails if the tables or the study have a mistake in them.

```stet
import ethics/review_level

pub fn needs_full_review(tables_json: Str, study_json: Str) -> Bool {
  tables = review_level.read_tables(tables_json)
  study = review_level.read_study(study_json)
  review_level.review(tables, study).level is :full
}
```

**Read the JSON with `read_tables` and `read_study`,** as the command does. They refuse a part that
they don't know, and the error names it. A reader that skips unknown parts, such as `json.decode`,
can lower the level: it takes a study with the misspelled `"funder-level": "full"` to have no
funder.

## What's proved

The proofs start from tables and a study that have been read. They end at what `review` in
[src/review.stet](src/review.stet) returns, which the library passes on, and they cover every call
that returns a review or a refusal. Reading the files and printing the answer are only tested. The
two rules that compare reviews are in [src/theorems.stet](src/theorems.stet). `stet prove` checks
them all.

### Refusals

- A description that has been read is refused for these mistakes, and for no others:
  - a name, in the study or the tables, is undeclared, blank or declared in two spellings;
  - a code has a field's name;
  - the study has no activity, or a group or a file of answers is in no activity;
  - a combination has fewer than two fields or repeats one, or an indirect field is in none.

  Which names count as blank, as two spellings of one name or as a field's name is only tested. The
  title isn't checked.

### Levels and forms

- A study's level is the highest of its activities' levels and its funder's, if it gives one. No
  activity is left out, and the review has the funder's level as the study gave it.
- An activity's level is the lowest among the categories that it qualifies for, or full if there are
  none. It never qualifies for a category whose `max_exposure` is below its own exposure.
- Each activity has a verdict on every category: either that it qualifies, or exactly which
  conditions it misses.
- A study always gets full review if it includes a population that no category allows.
- Adding combinations to the tables never lowers the level of a study or an activity.
- Every group is listed, with each form that the tables require for it exactly once, and no other.

### Who can identify what

- An activity's data counts as identifiable exactly when one team can join one of its files to
  names, or to every field of one combination. If a team can identify a file of sensitive answers,
  some activity's data counts as sensitive and identifiable.
- There's exactly one connection for each team and each activity's file that the team can identify,
  and there are no others. It lists all of that file's sensitive fields.
- If the team can reach names, the connection gives joins that the team can make. They end at a file
  with an identifying field, and all of that file's identifying fields are listed.
- If the team can't reach names, the connection gives the first combination that it can complete.
  For each field in order, it gives a file that has the field, and joins to it that the team can
  make.
- Every file of names shows in the review, with each of its holders: in a connection if an
  activity lists it, and otherwise exactly once among the unlisted files of names. No other file is
  among those, and each has just its own holders and identifying fields.
- The level if listed is the level that the study would have if every activity listed all the
  unlisted files of names. Listing only some of them never gives a higher one. It's never below the
  funder's.

### Redesigns

- Making a redesign's listed changes gives the level that it promises. Its revised study, which
  `--json` gives, has that level, and has each of the changes made. Nothing else leaves the study
  but the dropped activities' answers, the files that go with them as described above, and groups
  that are in no activity. That each custodian is a team of its own is only tested.
- That a redesign's level is lower than the study's is checked on every call. There are at most five
  redesigns for each level.
- No redesign changes the funder's level or goes below it. If the funder sets the study's level,
  there are no redesigns.
- A redesign never drops all the activities. It drops one only if no category at the promised level
  or below allows both its kind and one of its groups.
- A redesign never gives anybody answers that they didn't already hold. A file of answers only gets
  a new holder once no activity lists it and its answers are gone.

## What's only tested

`stet test --scripts` runs the tests. "Generated" means small studies, each tried by the example
tables and by tables with generated classes of fields, combinations, categories and forms.

- The files are read strictly. Each required part of the examples is left out in turn, and has to be
  refused. So do an empty list that needs a name, an unknown part in any object, a name that's
  repeated and a funder's level that isn't a level.
- Names count as the same if they differ only in case, spacing, invisible characters or the dot of
  an i, and teams and codes do if they have the same letters and digits. The spellings are
  generated.
- Each refusal has the right wording and exit code.
- Another project can add the library, run the example above, and have a misspelled part refused.
- The report and the JSON say all that the review does. Both are read back and compared with it, for
  generated studies. That includes the funder's level, and whether it set the study's.
- A study with no funder's level has nothing about a funder in its report or its JSON.
- Each field of a combination comes from the nearest file, or on a tie the first in the study, by a
  shortest route.
- The unlisted files of names and their fields are in order, no field is repeated, and the report
  gives the level if listed only when it should.
- A review of a generated study always ends, and never panics.
- A redesign is offered for the lowest level that the funder allows and that's possible without
  splitting a group or changing an activity's kind. Redesigns differ and come nearest level first,
  and each needs all of its changes. Every revised study is accepted when it's reviewed again, and a
  custodian holds only one file. These are tried on generated studies, against a plain model.
- Large studies are reviewed in seconds, such as one of 20 sites that each run 10 surveys of 200
  questions. A longer questionnaire only adds time in proportion, unless its fields are linking or
  in combinations. Finding redesigns can take time that grows with the square of a study's other
  sizes, and with the cube if one file has very many holders and as many codes or activities. Each
  field of a combination that the study has all of takes a search of its own.
