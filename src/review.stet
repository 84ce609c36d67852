// The library's entry point: reviews a study by an institution's tables.
import json { Json }
import ./connections { Connection }
import ./forms { GroupForms }
import ./identity
import ./levels { Finding }
import ./linkage
import ./redesigns { Redesign }
import ./study { Study }
import ./tables { Fields, Level, Tables }
import ./unlisted { UnlistedFile }

part proofs/review

pub data Review {
  title: Text,
  level: Level,
  funder_level: Level? = none,  // As the study gave it, even if an activity needs more.
  connections: List<Connection>,
  unlisted_names: List<UnlistedFile>,
  level_if_listed: Level,  // The level if every activity listed all of those files.
  activities: List<Finding>,
  consent: List<GroupForms>,
  redesigns: List<Redesign>,
}

pub Review is Json

// Every holder of a file that has names or a whole combination is shown with that file: in a
// connection if an activity lists it, and otherwise among the unlisted files.
pub spec fn shows_all_names(
  fields: Fields,
  study: Study,
  listed: [Connection],
  entries: [UnlistedFile],
) -> Bool {
  opaque

  every name: Text, team: Text {
    if unlisted.is_file_of_names(fields, study.files, name)
        and linkage.holds(study.files, team, name) {
      if study.uses_file(name) {
        any connection in listed { connection.file == name and connection.team == team }
      } else {
        any entry in entries { entry.file == name and entry.holders.has(team) }
      }
    }
  }
}

pub spec fn honors_award(study: Study, level: Level) -> Bool {
  (if study.funder_level == Level.full { level is :full })
    and if study.funder_level == Level.limited { level is not :exempt }
}

// Fails if the tables or the study have a mistake in them.
pub fn review(tables: Tables, study: Study) -> Review {
  // A faulty description gets no level, and no other is refused.
  claim succeeds == (tables.is_valid() and study.is_valid(tables))

  // Every activity is assessed by the rules, and the study's level is the highest of theirs and the
  // funder's.
  claim if succeeds {
    result.activities.map(finding => finding.activity) == study.activities.keys()
      and (every finding in result.activities { levels.is_right(tables, study, finding) })
      and (every finding in result.activities { finding.level.rank <= result.level.rank })
      and (if study.funder_level is some(asked) { asked.rank <= result.level.rank })
      and (study.funder_level == result.level
        or any finding in result.activities { finding.level == result.level })
  }

  // It says just who can connect which answers to names, and how.
  claim if succeeds {
    connections.are_right(tables.fields, study, result.connections)
  }

  // It says just which files of names no activity lists, and what listing them would do.
  claim if succeeds {
    unlisted.are_right(tables.fields, study, result.unlisted_names)
      and unlisted.is_level_if_listed(tables, study, result.level_if_listed)
  }

  // Every group is listed, with each form that it needs exactly once.
  claim if succeeds {
    result.consent.map(entry => entry.group) == study.groups.keys()
      and every entry in result.consent {
        forms.is_right(tables, study, result.activities, result.level, entry)
      }
  }

  // A redesign is the study with its changes applied. Its level is lower, and is worked out just
  // as this review's is. It drops no activity that it could keep, and gives no answers away.
  claim if succeeds {
    result.level == levels.level_of(tables, study)
      and every redesign in result.redesigns { redesigns.is_right(tables, study, redesign) }
  }

  claim if succeeds {
    every level: Level {
      result.redesigns.count(redesign => redesign.level == level) <= 5
    }
  }

  // The award is given as it is, and no redesign gets round it. Where it sets the level, there are
  // none.
  claim if succeeds {
    result.funder_level == study.funder_level
      and (every redesign in result.redesigns { redesign.study.funder_level == study.funder_level })
      and if study.funder_level == result.level { result.redesigns.is_empty() }
  }

  // Sensitive answers that a team can tie to names never go unnoticed, whichever file they're in.
  claim if succeeds {
    every name: Text {
      if levels.is_sensitive_identifiable(tables.fields, study.files, name) {
        any finding in result.activities { finding.exposure is :sensitive_identifiable }
      }
    }
  }

  // Nobody holds names that the office can't see, whichever file they're in.
  claim if succeeds {
    shows_all_names(tables.fields, study, result.connections, result.unlisted_names)
  }

  // People whom no category allows are never studied without a full review.
  claim if succeeds {
    every group: Text, population: Text {
      if study.group_has(group, population) and result.level is not :full {
        any _, category in tables.categories { category.populations.has(population) }
      }
    }
  }

  // The claims above compare ranks, as the code does, so these three name the levels and exposures.
  // A study is only exempt if every activity is, and one that needs full review is enough.
  claim if succeeds {
    every finding in result.activities {
      (if result.level is :exempt { finding.level is :exempt })
        and if finding.level is :full { result.level is :full }
    }
  }

  // No level that the office is shown could break the terms of the award.
  claim if succeeds {
    honors_award(study, result.level)
      and honors_award(study, result.level_if_listed)
      and every redesign in result.redesigns { honors_award(study, redesign.level) }
  }

  // No activity qualifies for a category that's meant for safer data than its own.
  claim if succeeds {
    every finding in result.activities {
      every tested in finding.tests {
        if tested.unmet is none and tables.categories.get(tested.category) is some(category) {
          (if category.max_exposure is :deidentified { finding.exposure is :deidentified })
            and if finding.exposure is :sensitive_identifiable {
              category.max_exposure is :sensitive_identifiable
            }
        }
      }
    }
  }

  tables.check()
  study.check(tables)

  reach = identity.find_reach(tables.fields, study.files)
  findings = levels.assess(tables, study, reach)
  level = levels.study_level(study, findings)
  connected = connections.find_all(tables.fields, study, reach)
  unlisted_names = unlisted.files_of_names(tables.fields, study)
  proof sensitive_files_are_noticed(tables, study, findings)
  proof only_allowed_people_escape(tables, study, findings)
  proof all_names_are_shown(tables.fields, study, connected, unlisted_names)
  Review {
    title: study.title,
    level,
    funder_level: study.funder_level,
    connections: connected,
    level_if_listed: unlisted.level_if_listed(tables, study, reach, findings, unlisted_names),
    unlisted_names,
    activities: findings,
    consent: forms.required(tables, study, findings, level),
    redesigns: redesigns.suggest(tables, study),
  }
}
