// Recommends exempt, limited or full ethics review for a planned study. This is all that another
// project can import, so it can only get a level for a description that has been checked.
pub module

import ./src/changes
import ./src/connections
import ./src/forms
import ./src/identity
import ./src/levels
import ./src/linkage
import ./src/names
import ./src/reading
import ./src/redesigns
import ./src/report as reports
import ./src/review as reviews
import ./src/study as studies
import ./src/tables as rules
import ./src/unlisted

// The institution's tables.
pub type Tables = rules.Tables
pub type Fields = rules.Fields
pub type Category = rules.Category
pub type Trigger = rules.Trigger
pub type Triggers = rules.Triggers
pub type Level = rules.Level
pub type Exposure = rules.Exposure
pub type SomeNames = rules.SomeNames

// The researchers' description.
pub type Study = studies.Study
pub type Group = studies.Group
pub type File = studies.File
pub type Activity = studies.Activity

// What a review finds.
pub type Review = reviews.Review
pub type Connection = connections.Connection
pub type Join = linkage.Join
pub type Combination = identity.Combination
pub type Source = identity.Source
pub type UnlistedFile = unlisted.UnlistedFile
pub type Finding = levels.Finding
pub type CategoryTest = levels.CategoryTest
pub type Unmet = levels.Unmet
pub type GroupForms = forms.GroupForms
pub type Redesign = redesigns.Redesign
pub type Change = changes.Change
pub type InFile = changes.InFile
pub type InActivity = changes.InActivity
pub type WholeActivity = changes.WholeActivity

// Why a description is refused.
pub type JsonError = reading.JsonError
pub type NameError = names.NameError
pub type Kind = names.Kind
pub type TablesError = rules.TablesError
pub type StudyError = studies.StudyError

// Reads the tables as the command does, and checks them. Use this and not `json.decode`, which
// skips a misspelled part.
pub fn read_tables(source: [u8]) -> Tables fails JsonError | NameError | TablesError {
  reading.read_tables(source)
}

// Reads a study as the command does. `json.decode` would skip a misspelled `funder_level`, and so
// could lower the level. Its names are checked by `review`, which has the tables.
pub fn read_study(source: [u8]) -> Study fails JsonError { reading.read_study(source) }

// Fails if the tables or the study have a mistake in them. The claims are in src/review.stet.
pub fn review(tables: Tables, study: Study) -> Review fails NameError | TablesError | StudyError {
  reviews.review(tables, study)
}

// Writes a review for people to read.
pub fn report(found: Review) -> Text { reports.text(found) }
