// Puts a study's review together from what the other modules find, and claims the rules for the
// whole of it. Other projects reach it through review_level.stet.
import json { Json }
import ./connections { Connection }
import ./forms { GroupForms }
import ./identity
import ./levels { Finding }
import ./linkage
import ./redesigns { Redesign }
import ./study { Study }
import ./tables { Fields, Level, Tables }
import ./unlisted { UnlistedFile }

part proofs/review

pub data Review {
  title: Text,
  level: Level,
  funder_level: Level? = none,  // As the study gave it, even if an activity needs more.
  connections: List<Connection>,
  unlisted_names: List<UnlistedFile>,
  level_if_listed: Level,  // The level if every activity listed all of those files.
  activities: List<Finding>,
  consent: List<GroupForms>,
  redesigns: List<Redesign>,
}

pub Review is Json

// Fails if the tables or the study have a mistake in them.
pub fn review(tables: Tables, study: Study) -> Review {
  // A faulty description gets no level, and no other is refused.
  claim succeeds == (tables.is_valid() and study.is_valid(tables))

  // Each part of the review follows its rule.
  claim if succeeds {
    has_right_levels(tables, study, result)
      and follows_funder(study, result)
      and connections.are_right(tables.fields, study, result.connections)
      and unlisted.are_right(tables.fields, study, result.unlisted_names)
      and unlisted.is_level_if_listed(tables, study, result.level_if_listed)
      and forms.are_right(tables, study, result.activities, result.level, result.consent)
      and redesigns.are_few(result.redesigns)
  }

  // So does each redesign, whose level is worked out just as this review's is. This claim stands
  // apart because it runs real code, and so has to assume that the code returns.
  claim if succeeds {
    result.level == levels.level_of(tables, study)
      and every redesign in result.redesigns { redesigns.is_right(tables, study, redesign) }
  }

  // Whatever those rules say, the people in the study are protected in these ways.
  claim if succeeds {
    notices_sensitive_answers(tables.fields, study, result.activities)
      and shows_all_names(tables.fields, study, result.connections, result.unlisted_names)
      and lets_off_only_allowed_people(tables, study, result.level)
      and respects_max_exposure(tables, result.activities)
  }

  tables.check()
  study.check(tables)

  reach = identity.find_reach(tables.fields, study.files)
  findings = levels.assess(tables, study, reach)
  level = levels.study_level(study, findings)
  connected = connections.find_all(tables.fields, study, reach)
  unlisted_names = unlisted.files_of_names(tables.fields, study)
  proof sensitive_files_are_noticed(tables, study, findings)
  proof all_names_are_shown(tables.fields, study, connected, unlisted_names)
  proof only_allowed_people_escape(tables, study, findings)
  proof only_safe_data_qualifies(tables, study, findings)
  Review {
    title: study.title,
    level,
    funder_level: study.funder_level,
    connections: connected,
    level_if_listed: unlisted.level_if_listed(tables, study, reach, findings, unlisted_names),
    unlisted_names,
    activities: findings,
    consent: forms.required(tables, study, findings, level),
    redesigns: redesigns.suggest(tables, study),
  }
}

// Every activity is assessed by the rules, and none is above the study's level. The code compares
// ranks, so this also says what that means for the levels by name.
pub spec fn has_right_levels(tables: Tables, study: Study, found: Review) -> Bool {
  levels.is_assessed(tables, study, found.activities) and every finding in found.activities {
    finding.level.rank <= found.level.rank
      and (if found.level is :exempt { finding.level is :exempt })
      and if finding.level is :full { found.level is :full }
  }
}

// The funder's level is given as it is, and nothing in the review goes below it or changes it.
// Either it's the study's level, and there are no redesigns, or some activity's level is.
pub spec fn follows_funder(study: Study, found: Review) -> Bool {
  found.funder_level == study.funder_level
    and honors_award(study, found.level)
    and honors_award(study, found.level_if_listed)
    and (every redesign in found.redesigns {
      honors_award(study, redesign.level) and redesign.study.funder_level == study.funder_level
    })
    and if study.funder_level == found.level {
      found.redesigns.is_empty()
    } else {
      any finding in found.activities { finding.level == found.level }
    }
}

// The level is at least what the funder asks for, both by its rank and by its name.
pub spec fn honors_award(study: Study, level: Level) -> Bool {
  (if study.funder_level is some(asked) { asked.rank <= level.rank })
    and (if study.funder_level == Level.full { level is :full })
    and if study.funder_level == Level.limited { level is not :exempt }
}

// Sensitive answers that a team can tie to names never go unnoticed, whichever file they're in.
pub spec fn notices_sensitive_answers(fields: Fields, study: Study, findings: [Finding]) -> Bool {
  every name: Text {
    if levels.is_sensitive_identifiable(fields, study.files, name) {
      any finding in findings { finding.exposure is :sensitive_identifiable }
    }
  }
}

// Nobody holds names that the office can't see. Every holder of a file of names is shown with that
// file: in a connection if an activity lists it, and otherwise among the unlisted files.
pub spec fn shows_all_names(
  fields: Fields,
  study: Study,
  listed: [Connection],
  entries: [UnlistedFile],
) -> Bool {
  opaque

  every name: Text, team: Text {
    if unlisted.is_file_of_names(fields, study.files, name)
        and linkage.holds(study.files, team, name) {
      if study.uses_file(name) {
        any connection in listed { connection.file == name and connection.team == team }
      } else {
        any entry in entries { entry.file == name and entry.holders.has(team) }
      }
    }
  }
}

// People whom no category allows are never studied without a full review.
pub spec fn lets_off_only_allowed_people(tables: Tables, study: Study, level: Level) -> Bool {
  every group: Text, population: Text {
    if study.group_has(group, population) and level is not :full {
      any _, category in tables.categories { category.populations.has(population) }
    }
  }
}

// No activity qualifies for a category that's meant for safer data than its own. This names the
// exposures, where the code compares their ranks.
pub spec fn respects_max_exposure(tables: Tables, findings: [Finding]) -> Bool {
  every finding in findings {
    every tested in finding.tests {
      if tested.unmet is none and tables.categories.get(tested.category) is some(category) {
        (if category.max_exposure is :deidentified { finding.exposure is :deidentified })
          and if finding.exposure is :sensitive_identifiable {
            category.max_exposure is :sensitive_identifiable
          }
      }
    }
  }
}
