// redesigns.tests compares the shortcuts with the plain rule, on the changes that are proposed for
// generated studies.
import ./samples
import ./study { Activity, Group }

test "alike fields are taken back where the last of them is listed, and each is listed once" {
  var tables = samples.tables(), study = samples.marks_study()
  tables.fields.sensitive.add("face_video")
  tables.fields.ordinary.add("genome")
  study.files["pupil list"].fields = Set.of(["genome", "device_id", "face_video"])
  study.files["marks"].fields.add("device_id")
  study.activities["staff survey"] = Activity {
    ..study.activities["marks review"],
    kind: "survey",
    groups: Set.of(["staff"]),
    files: Set.of(["pupil list"]),
  }

  study.groups["staff"] = Group { populations: Set.of(["adults"]) }
  [genome, link, video] = study.files["pupil list"].fields.map(name => Change.remove_field(InFile {
    file: "pupil list",
    name,
  })) else panic("it has three fields")

  expect only_needed(tables, study, [genome, link, video], :limited) == [link]
  expect only_needed(tables, study, [genome, video, link, genome], :limited) == [genome, video]
}
