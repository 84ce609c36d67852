Study: Sleep and mood in students
Recommended review: full

Who can connect data to names
  sleep lab can identify "diary entries"
    sensitive fields: mental_health
    joined by device_id to "device log"
    joined by participant_id to "roster"
    identified by: name, email

Names that no activity lists
  "roster", held by sleep lab
    identified by: name, email

Activities
  mood diary: full, with sensitive and identifiable data
    classroom research (exempt): isn't for this kind of activity
    low-risk adult research (exempt): doesn't allow children, sensitive and identifiable data
    de-identified records (exempt): isn't for this kind of activity
    confidential adult research (limited): doesn't allow children
    minimal-risk procedures (limited): doesn't allow sensitive and identifiable data
  reading test: exempt, with de-identified data
    classroom research (exempt): qualifies
    low-risk adult research (exempt): isn't for this kind of activity
    de-identified records (exempt): isn't for this kind of activity
    confidential adult research (limited): isn't for this kind of activity
    minimal-risk procedures (limited): isn't for this kind of activity

Consent forms
  undergraduates: signed consent, data authorization
  pupils: parental permission, assent, data authorization

Design changes that would lower the level
  Option 1, for limited review
    keep "roster" from sleep lab, and leave it with a new custodian of roster
  Option 2, for limited review
    remove the code participant_id from "roster"
  Option 3, for limited review
    remove the field name from "roster"
    remove the field email from "roster"
  Option 4, for limited review
    remove the field mental_health from "diary entries"
  Option 5, for limited review
    leave pupils out of "mood diary"
  Option 6, for exempt review
    leave pupils out of "mood diary"
    keep "roster" from sleep lab, and leave it with a new custodian of roster
  Option 7, for exempt review
    leave pupils out of "mood diary"
    remove the code participant_id from "roster"
  Option 8, for exempt review
    leave pupils out of "mood diary"
    remove the field name from "roster"
    remove the field email from "roster"
  Option 9, for exempt review
    leave pupils out of "mood diary"
    remove the field mental_health from "diary entries"
