// Writes a review for people to read.
import printf
import ./levels { Finding, Unmet }
import ./review { Connection, Review }

pub fn text(review: Review) -> Text {
  var lines: List<Text> = ["Study: {review.title}", "Recommended review: {review.level}"]

  lines.append(["", "Who can connect data to names"])
  if review.connections.is_empty() { lines.push("  No one team can.") }
  for connection in review.connections { lines.append(connection_lines(connection)) }

  lines.append(["", "Activities"])
  for finding in review.activities { lines.append(finding_lines(finding)) }

  lines.append(["", "Consent forms"])
  for entry in review.consent {
    if entry.forms.is_empty() {
      lines.push("  {entry.group}: none")
    } else {
      lines.push("  {entry.group}: {entry.forms.join(", ")}")
    }
  }

  // Researchers choose the names, and one with a line break could forge a line of the report.
  lines.map(line => printf.replace_control_chars(line) + "\n").join("")
}

fn connection_lines(connection: Connection) -> List<Text> {
  var lines: List<Text> = ["  {connection.team} can identify \"{connection.file}\""]
  if not connection.sensitive_fields.is_empty() {
    lines.push("    sensitive fields: {connection.sensitive_fields.join(", ")}")
  }

  for join in connection.joins { lines.push("    joined by {join.key} to \"{join.file}\"") }
  lines.push("    identified by: {connection.identifying_fields.join(", ")}")
  lines
}

fn finding_lines(finding: Finding) -> List<Text> {
  var lines: List<Text> = [
    "  {finding.activity}: {finding.level}, with {finding.exposure.description} data",
  ]

  for tested in finding.tests {
    verdict = if tested.unmet is some(unmet) { objection(unmet, finding) } else { "qualifies" }
    lines.push("    {tested.category} ({tested.level}): {verdict}")
  }

  lines
}

fn objection(unmet: Unmet, finding: Finding) -> Text {
  // The other conditions are beside the point for a category that's about something else.
  if unmet.activity_kind { return "isn't for this kind of activity" }

  var refused = unmet.populations + unmet.features
  if unmet.exposure { refused.push("{finding.exposure.description} data") }
  "doesn't allow {refused.join(", ")}"
}
