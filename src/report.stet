// Writes a review for people to read.
import printf
import ./changes { Change }
import ./connections { Connection }
import ./levels { Finding, Unmet }
import ./linkage { Join }
import ./redesigns { Redesign }
import ./review { Review }
import ./study { Study }
import ./unlisted { UnlistedFile }

pub fn text(review: Review) -> Text {
  // A funder that asks for less than an activity needs doesn't set the level.
  is_set_by_funder = review.funder_level == review.level
  reason = if is_set_by_funder { " (set by the funder)" } else { "" }
  var lines: List<Text> = ["Study: {review.title}", "Recommended review: {review.level}{reason}"]
  if review.funder_level is some(asked) and not is_set_by_funder {
    lines.push("The funder asks for {asked} review, but the activities need more.")
  }

  lines.append(["", "Who can connect data to names"])
  if review.connections.is_empty() { lines.push("  No one team can.") }
  for connection in review.connections { lines.append(connection_lines(connection)) }

  if not review.unlisted_names.is_empty() {
    lines.append(["", "Names that no activity lists"])
    for entry in review.unlisted_names { lines.append(unlisted_lines(entry)) }
    if_listed = review.level_if_listed
    if if_listed.rank > review.level.rank {
      lines.push("  If an activity listed one of these, the study could need {if_listed} review.")
    }
  }

  lines.append(["", "Activities"])
  for finding in review.activities { lines.append(finding_lines(finding)) }

  lines.append(["", "Consent forms"])
  for entry in review.consent {
    if entry.forms.is_empty() {
      lines.push("  {entry.group}: none")
    } else {
      lines.push("  {entry.group}: {entry.forms.join(", ")}")
    }
  }

  if review.level is not :exempt and not is_set_by_funder {
    lines.append(["", "Design changes that would lower the level"])
    if review.redesigns.is_empty() {
      lines.push("  None would, short of splitting a group or changing an activity's kind.")
    }

    for at, redesign in review.redesigns { lines.append(redesign_lines(at + 1, redesign)) }
  }

  // Researchers choose the names, and one with a line break could forge a line of the report.
  lines.map(line => printf.replace_control_chars(line) + "\n").join("")
}

fn connection_lines(connection: Connection) -> List<Text> {
  var lines: List<Text> = ["  {connection.team} can identify \"{connection.file}\""]
  if not connection.sensitive_fields.is_empty() {
    lines.push("    sensitive fields: {connection.sensitive_fields.join(", ")}")
  }

  if connection.combination is some(combination) {
    lines.push("    identified by the combination: {combination.name}")
    for source in combination.sources {
      lines.push("      {source.field} in \"{source.file}\"")
      for join in source.joins { lines.push("        {join_text(join)}") }
    }
  } else {
    for join in connection.joins { lines.push("    {join_text(join)}") }
    lines.push("    identified by: {connection.identifying_fields.join(", ")}")
  }

  lines
}

fn join_text(join: Join) -> Text { "joined by {join.key} to \"{join.file}\"" }

fn unlisted_lines(entry: UnlistedFile) -> List<Text> {
  [
    "  \"{entry.file}\", held by {entry.holders.join(", ")}",
    "    identified by: {entry.identifying_fields.join(", ")}",
  ]
}

fn finding_lines(finding: Finding) -> List<Text> {
  var lines: List<Text> = [
    "  {finding.activity}: {finding.level}, with {finding.exposure.description} data",
  ]

  for tested in finding.tests {
    verdict = if tested.unmet is some(unmet) { objection(unmet, finding) } else { "qualifies" }
    lines.push("    {tested.category} ({tested.level}): {verdict}")
  }

  lines
}

fn objection(unmet: Unmet, finding: Finding) -> Text {
  // The other conditions are beside the point for a category that's about something else.
  if unmet.activity_kind { return "isn't for this kind of activity" }

  var refused = unmet.populations + unmet.features
  if unmet.exposure { refused.push("{finding.exposure.description} data") }
  "doesn't allow {refused.join(", ")}"
}

fn redesign_lines(number: Int, redesign: Redesign) -> List<Text> {
  var lines: List<Text> = ["  Option {number}, for {redesign.level} review"]
  for change in redesign.changes { lines.push("    {instruction(change, redesign.study)}") }
  lines
}

fn instruction(change: Change, revised: Study) -> Text {
  match change {
    :drop_activity(whole) => "drop the activity \"{whole.activity}\""
    :exclude_group(group) => "leave {group.name} out of \"{group.activity}\""
    :remove_feature(feature) => "run \"{feature.activity}\" without {feature.name}"
    :remove_code(code) => "remove the code {code.name} from \"{code.file}\""
    :remove_field(field) => "remove the field {field.name} from \"{field.file}\""
    :remove_holder(team) => {
      holders = revised.files[team.file].holders.keys().join(", ")
      "keep \"{team.file}\" from {team.name}, and leave it with {holders}"
    }
  }
}
