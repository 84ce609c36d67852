// The rules that compare two reviews, and so can't be claims on `review` itself. Nothing calls
// these functions. They're here only to be proved.
import ./identity
import ./levels { Finding }
import ./review
import ./study { Study }
import ./tables { Fields, Tables }
import ./unlisted

// The office can trust the level if listed: whichever of the unlisted files the researchers then
// list, and wherever, the new review's level is no higher. It's just that if they list them all.
pub fn keeps_to_level_if_listed(tables: Tables, study: Study, other: Study) -> ProofOnly<Bool> {
  claim if succeeds { result }

  promised = review.review(tables, study).level_if_listed
  level = review.review(tables, other).level
  proof_only(
    (if unlisted.lists_some(tables.fields, study, other) { level.rank <= promised.rank })
      and if unlisted.lists_all(tables.fields, study, other) { level == promised }
  )
}

// Whether `more` is the tables with more combinations, in any order, and with any indirect fields.
pub spec fn adds_combinations(tables: Tables, more: Tables) -> Bool {
  (before, after) = (tables.fields, more.fields)
  identical(more, Tables { ..tables, fields: after })
    and identical(after, Fields {
      ..before,
      indirect: after.indirect,
      combinations: after.combinations,
    })
    and every name, combination in before.combinations {
      after.combinations.get(name) == combination
    }
}

// An institution that adds a combination never lets a study or an activity off more lightly.
pub fn combinations_never_lower(tables: Tables, more: Tables, study: Study) -> ProofOnly<Bool> {
  claim if succeeds { result }

  before = review.review(tables, study)
  after = review.review(more, study)
  proof combinations_only_raise(tables, more, study, before.activities, after.activities)
  proof_only(
    if adds_combinations(tables, more) {
      before.level.rank <= after.level.rank and are_no_higher(before.activities, after.activities)
    }
  )
}

// Each activity of `lows` is in `highs` too, at the same level or a higher one.
pub spec fn are_no_higher(lows: [Finding], highs: [Finding]) -> Bool {
  every low in lows {
    any high in highs {
      high.activity == low.activity and low.level.rank <= high.level.rank
    }
  }
}

// More combinations only make more files identifiable, so an activity qualifies for no more.
proof fn combinations_only_raise(
  tables: Tables,
  more: Tables,
  study: Study,
  lows: [Finding],
  highs: [Finding],
) {
  require levels.is_assessed(tables, study, lows) and levels.is_assessed(more, study, highs)

  claim if adds_combinations(tables, more) { are_no_higher(lows, highs) }

  if adds_combinations(tables, more) {
    prove every name: Text {
      if levels.is_identifiable(tables.fields, study.files, name) {
        levels.is_identifiable(more.fields, study.files, name)
      }
    } by {
      prove every team: Text {
        if identity.can_identify(tables.fields, study.files, team, name) {
          identity.can_identify(more.fields, study.files, team, name)
        }
      } by {
        identity.combinations_only_identify(tables.fields, more.fields, study.files, team, name)
      }
    }
  }
}
