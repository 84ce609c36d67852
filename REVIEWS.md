# Reviews
Each review describes the commit that it names. Bugs 1 to 3 and gaps 1, 6, 7 and 10 have since been
mended, as has the curly apostrophe in gap 4.

## 2027-01-09, of commit 0526bad
Two bugs. Every case here uses the example tables, unless it says otherwise.

### What was tried
- 6,000 random studies, half with random tables and half with a funder's level, against a separate
  model: levels, exposures, who can identify what, the nearest file for each field of a combination,
  forms, unlisted files and the level if listed. Each of their 6,233 redesigns had the right revised
  study and level, and needed all its changes. All agreed, but the model removes a dropped activity's
  files as the program does, so it can't see bug 1.
- Files that are empty, cut short, doubled, swapped, deeply nested, not UTF-8, behind a link or piped
  from the program itself; repeated, null and misspelled parts; 21 odd ways to give a funder's level;
  line breaks and escapes in a title; and a full or closed output. None gave a wrong answer.
- The library from another project, with each funder's level, and each revised study reviewed again.
- About 40 pairs of similar names, and studies with many sites, waves or fields.

### Bug 1. A redesign promises a level that its listed changes don't give

    {"title": "Trial and survey", "teams": ["lab"], "codes": ["pid"],
     "groups": {"students": {"populations": ["adults"]}},
     "files": {
       "enrolment": {"fields": ["name", "age_band"], "codes": ["pid"], "holders": ["lab"]},
       "answers": {"fields": ["drug_use"], "codes": ["pid"], "holders": ["lab"]}},
     "activities": {
       "trial": {"kind": "drug_trial", "groups": ["students"], "features": [], "files": ["enrolment"]},
       "survey": {"kind": "survey", "groups": ["students"], "features": [], "files": ["answers"]}}}

**The program** offers one redesign, and this is the whole of it:

      Option 1, for exempt review
        drop the activity "trial"

It's exempt only because the lab also gives up "enrolment", which is the survey's key to names.
Neither the report nor `changes` says so. The file is just missing from the revised study in
`--json`. With only the trial taken out, the study is refused, as "enrolment" is in no activity. With
"enrolment" then listed under the survey, or with its `age_band` gone, the study needs **limited**
review, signed consent and data authorization: the lab can still tie drug use to names.

**The right answer** is limited review for dropping the trial, or an exempt option that also says what
has to happen to the key. NOTES.md's rule 5 says that a redesign really gives the level that it
promises, and README.md that a change does just what it says. A test shows that a dropped activity
is meant to take its answers with it and leave the keys, but this file is both. Take `age_band` out
of the input and the program gets it right: dropping the trial is for limited review, and each exempt
option has a second change.

### Bug 2. Some names that differ only invisibly, or in case, are accepted, and lower the level
In the example study, declare one more team or code, and use it in "roster" in place of the first.

| The first | The second |
|-|-|
| code `"participant_id"` | `"participant_id\u007f"`, with a control character |
| team `"sleep lab"` | `"sleep lab\u007f"`, `"sleep lab\u0001"`, or `"sleep lab\u2800"`, with a blank Braille cell |
| team `"Işık lab"`, in place of `"sleep lab"` throughout | `"IŞIK LAB"`, its capitals in Turkish |

**The program** accepts each, says "No one team can.", and recommends **limited** review where the
example needs full. A team's control character shows in the report as U+FFFD, but the code's doesn't
show at all. It also accepts a team named just `"\u2800"` or `"\u0001"`, and the code `"email\u007f"`.

**The right answer** is a refusal with exit code 1, as `"sleep lab\u200b"` gets. NOTES.md refuses a name
with nothing to see, two names that differ only in case or in invisible characters, and a code that
has a field's name with those differences. Both spellings have to be declared, so this is unlikely to
happen by accident.

### For the owner to decide
Each was tried. They follow README.md or NOTES.md, but could hurt a user.

1. **A funder that asks for too little isn't mentioned.** The drug survey with name in "answers" and
   the funder's level exempt gets limited review, which is safe. But the report doesn't tell the
   office that the award says otherwise. This is the open question in NOTES.md.
2. **A combination across unlisted files gives no warning.** A records review of children lists only
   their marks. The lab also holds a file with school and one with birth_date, which share a code.
   The study is exempt, and its report mentions neither. With both listed, it needs full review.
3. **Indirect fields never join files.** The lab holds answers (drug_use, birth_date, postcode) and an
   unlisted roster (name, birth_date, postcode). The survey is "exempt, with de-identified data",
   though matching those two columns would name most people. The report does show the roster.
4. **Teams never pool their files,** so answers and their key count as de-identified if two teams hold
   them. Look-alike names do the same: "lab" with a Cyrillic "a", full-width letters, or "St Mary's"
   with a straight and with a curly apostrophe, which pasted text could well have.
5. **A group can get no form at full review.** With "signed consent" missing from the tables, adults
   in a study whose funder asks for full review get "none", with no warning.
6. **Long questionnaires are slow.** Surveys of children, each with 1,000 sensitive fields and joined
   to one roster, took 9 s for 10 waves and 37 s for 20. The level can't be had without that wait,
   which is all for redesigns: the 20 waves take 0.01 s if the funder asks for full review.

## 2027-01-09, a second review, of commit 5075b5d
One more bug, which is one of speed. The two above are still open, as no code has changed. Every case
here uses the example tables, unless it says otherwise.

### What was tried
- 8,000 random studies, most with random tables, and with names that have quotes, braces, backslashes
  or line breaks, or are a custodian's. Their 15,284 redesigns came in order, none contained another,
  and the lowest possible level was always offered. Each revised study got its level when reviewed
  again. Shuffling the files, groups and activities changed no level or form.
- Each of those redesigns, by making just its listed changes in a separate model. All that drop no
  activity gave their level. The 1,469 that missed it all drop one, which is bug 1 above.
- 3,349 edits of the example tables and study, which gave each value in turn another type or shape;
  keys repeated by way of an escape, or among 70,000; a byte-order mark, UTF-16 and half a surrogate
  pair; and Unicode's line breaks and direction marks. None gave a wrong answer or a panic.
- 2,000 studies with no funder's level, against the program as it was before that ticket. Every
  report and its JSON were the same, byte for byte.
- Odd command lines and file names, a named pipe, and a writer and a reader that wait over a minute.
- From another project: a study edited in code, and tables, a study and a review saved and read back.
- Speed, with up to 27,000 combinations, 100 teams that share files, or 100 sites that keep their own.

### Bug 3. A study of 20 sites and 10 activities takes over three minutes
Each site keeps its own roster, and its own answers to 10 waves of a children's survey that has 200
sensitive questions. This writes the tables and the study:

    import json
    tables = json.load(open("examples/tables.json"))
    items = [f"q{i}" for i in range(200)]
    tables["fields"]["sensitive"] += items
    sites, waves = [f"site {i}" for i in range(20)], [f"wave {i}" for i in range(10)]
    roster = ["name", "birth_date", "postcode", "sex", "school"]
    study = dict(title="Cohort", teams=sites, codes=["pid"],
        groups={"pupils": {"populations": ["children"]}},
        files={f"{s} {f}": dict(fields=items if f in waves else roster, codes=["pid"], holders=[s])
               for s in sites for f in ["roster"] + waves},
        activities={w: dict(kind="survey", groups=["pupils"], features=[],
                            files=[f"{s} {w}" for s in sites]) for w in waves})
    json.dump(tables, open("tmp/tables.json", "w"))
    json.dump(study, open("tmp/study.json", "w"))

**The program** prints nothing for **195 s**, and then rightly recommends full review. Its fourth
option is 40,000 lines that remove every question from every file. With 100 questions it took 48 s,
and with 100 questions at 40 sites, 227 s.

**The right answer** is that review within seconds. With the funder's level full, the same level,
connections and forms take 0.01 s. With only one of the 200 questions classed as sensitive, the same
first three options take 1.4 s. This is the growth that gap 6 above describes. It's a bug here since
it reaches minutes on a study that a consortium could really submit. README.md does warn of growth
with the square of a study's size, but its figures are for 500 activities or 400 holders of one
file, and none is over 22 s.

### For the owner to decide
Each was tried. They follow README.md or NOTES.md, but could hurt a user.

7. **An underscore for a space makes another name.** A survey of adults has answers (drug_use) with
   the code "student number". It's "exempt, with de-identified data". The code "student_number" is
   refused, and as a field it needs limited review. "e-mail" gets through as a code too. And if the
   answers have the code "participant_id" and the lab's key has "participant id", with both declared,
   they aren't joined, and the survey falls from limited to exempt.
8. **A redesign doesn't give its own level if listed.** A records review of children lists "marks"
   (test_score), which the lab can join by a code to an unlisted list of names. It needs full review.
   Two of its options for exempt review keep the list, and each could need full review again if the
   activity listed it. That warning only appears once the revised study is reviewed.
9. **Features and files aren't checked against each other.** A recorded interview that lists no files
   is "exempt, with de-identified data". One that lists a file with face_video, but not the feature
   "recording", gets no recording release. The tables have no way to tie a feature to a field.
10. **A library caller can lose the funder's level.** With `json.decode` in place of the
    `decode_strict` in README.md's example, a study that has `"funder-level": "full"` is read as
    having no funder, and got limited review. README.md doesn't say that the choice matters.
