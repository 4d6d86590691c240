// The small folders and the marks that the plain models draw.
import ../samples { Sample, file }

// These begin alike, so that a slip in a prefix mixes them up.
pub const model_paths: List<Text> = ["app", "conf/a", "conf/deep/b", "config"]

// The paths that each mark covers are written out, so the model needs no rule for them.
pub table Mark | mark: Str    | covered: [Str] {
  folder       | "conf/"      | ["conf/a", "conf/deep/b"]
  deep         | "conf/deep/" | ["conf/deep/b"]
  one_file     | "conf/a"     | ["conf/a"]
  config       | "config"     | ["config"]
}

pub type Contents = first | second | absent
pub type Folder = [Contents; 4]

pub fn files_in(folder: Folder) -> List<Sample> {
  var files = List<Sample>()
  for at, contents in folder {
    if contents is not :absent { files.push(file(model_paths[at], contents.name)) }
  }

  files
}
