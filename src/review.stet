// The library's entry point: reviews a study by an institution's tables.
import json { Json }
import ./forms { GroupForms }
import ./levels { Finding }
import ./linkage { Holding, Join, Links }
import ./redesigns { Redesign }
import ./study { Study }
import ./tables { Fields, Level, Tables }

// A file of some activity that a team can connect to names.
pub data Connection {
  team: Text,
  file: Text,
  sensitive_fields: List<Text>,
  joins: List<Join>,               // These are empty if the file itself has names.
  identifying_fields: List<Text>,  // These are in the file where the joins end.
}

pub data Review {
  title: Text,
  level: Level,
  connections: List<Connection>,
  activities: List<Finding>,
  consent: List<GroupForms>,
  redesigns: List<Redesign>,
}

pub Review is Json

// Fails if the tables or the study have a mistake in them.
pub fn review(tables: Tables, study: Study) -> Review {
  // Every activity is assessed by the rules, and the study's level is the highest of theirs.
  claim if succeeds {
    result.activities.map(finding => finding.activity) == study.activities.keys()
      and (every finding in result.activities { levels.is_right(tables, study, finding) })
      and (every finding in result.activities { finding.level.rank <= result.level.rank })
      and any finding in result.activities { finding.level == result.level }
  }

  // Every group is listed, with each form that it needs exactly once.
  claim if succeeds {
    result.consent.map(entry => entry.group) == study.groups.keys()
      and every entry in result.consent {
        forms.is_right(tables, study, result.activities, result.level, entry)
      }
  }

  // A redesign is the study with its changes applied. Its level is lower, and is worked out just
  // as this review's is.
  claim if succeeds {
    result.level == redesigns.level_of(tables, study)
      and every redesign in result.redesigns { redesigns.is_right(tables, study, redesign) }
  }

  // Sensitive answers that a team can tie to names never go unnoticed, whichever file they're in.
  claim if succeeds {
    every name: Text {
      if levels.is_sensitive_identifiable(tables.fields, study.files, name) {
        any finding in result.activities { finding.exposure is :sensitive_identifiable }
      }
    }
  }

  // People whom no category allows are never studied without a full review.
  claim if succeeds {
    every group: Text, population: Text {
      if study.group_has(group, population) and result.level is not :full {
        any _, category in tables.categories { category.populations.has(population) }
      }
    }
  }

  tables.check()
  study.check(tables)

  links = linkage.trace_links(tables.fields, study.files)
  findings = levels.assess(tables, study, links)
  level = levels.study_level(findings)
  proof sensitive_files_are_noticed(tables, study, findings)
  Review {
    title: study.title,
    level,
    connections: connections(tables.fields, study, links),
    activities: findings,
    consent: forms.required(tables, study, findings, level),
    redesigns: redesigns.suggest(tables, study),
  }
}

fn connections(fields: Fields, study: Study, links: Links) -> List<Connection> {
  used_files = study.used_files()
  var found = List<Connection>()
  for name, file in study.files {
    if not used_files.has(name) { continue }
    for team in file.holders {
      joins = linkage.route(links, Holding { team, file: name }) else continue
      named_file = study.files[joins.last()?.file else name]
      found.push(Connection {
        team,
        file: name,
        sensitive_fields: file.fields.intersection(fields.sensitive).keys(),
        identifying_fields: named_file.fields.intersection(fields.identifying).keys(),
        joins,
      })
    }
  }

  found
}

// A sensitive file belongs to some activity, and that activity's finding has to account for it.
proof fn sensitive_files_are_noticed(tables: Tables, study: Study, findings: [Finding]) {
  require study.is_all_reviewed(tables.fields)
  require findings.map(finding => finding.activity) == study.activities.keys()
  require every finding in findings { levels.is_right(tables, study, finding) }

  claim every name: Text {
    if levels.is_sensitive_identifiable(tables.fields, study.files, name) {
      any finding in findings { finding.exposure is :sensitive_identifiable }
    }
  }
}
