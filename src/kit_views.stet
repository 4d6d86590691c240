// What a caller is given of a saved kit: its description, and the file behind each of its links.
import codec
import error
import json { Json }
import server/attachments
import ./repairs { Fault, Finding, Repair }
import ./state { Kit, ReleaseKey, State }
import ./versions { Score }

pub data KitView is Json {
  id: Text,
  product: Text,
  version: Text,
  expires_at: Moment,
  files: List<Replacement>,
  settings_left_out: List<Finding>,
  extra_path_ids: List<Text>,
  likely: List<Score>?,  // These two are left out of a kit from a release's own route.
  extra_paths: List<Text>?,
}

pub data Replacement is Json { path: Text, fault: Fault, sha256: Text, size: Int, url: Text }

spec fn stored_content(state: State, release: ReleaseKey, path: Text) -> attachments.File? {
  state.files.row((release.0, release.1, path))?.content
}

// Whether the view has all of the kit and no more, and each file's link is the one that serves it.
pub spec fn shows(view: KitView, state: State, kit: Kit) -> Bool {
  Repair { replacements, left_out, extra_path_ids } = kit.repair
  has_files = view.files.size == replacements.size and every number, file in view.files {
    shows_file(file, view.id, number, replacements[number], state, kit.release)
  }

  has_files
    and (view.product, view.version) == kit.release
    and view.expires_at == kit.expires_at
    and view.settings_left_out == left_out
    and view.extra_path_ids == extra_path_ids.map(path_id => in_hex(path_id))
    and view.likely == state.comparisons.row(view.id)?.likely
    and view.extra_paths == state.comparisons.row(view.id)?.extra_paths
}

spec fn shows_file(
  file: Replacement,
  id: Text,
  number: Int,
  finding: Finding,
  state: State,
  release: ReleaseKey,
) -> Bool {
  file.path == finding.path
    and file.fault == finding.fault
    and file.url == "/kits/{id}/files/{number}"
    and stored_content(state, release, finding.path) is some(content)
    and file.sha256 == content.sha256
    and file.size == content.blob.size
}

pub fn find_kit(state: State, id: Str) -> KitView {
  claim succeeds == state.kits.has(id)
  claim if succeeds {
    result.id == id and state.kits.row(id) is some(kit) and shows(result, state, kit)
  }

  error.found(state.kits.read(id, kit => describe(state, id, kit)))
}

// A file is asked for by its position in the kit, so there's no way to name one that isn't in it.
pub fn find_file(state: State, id: Str, number: Int) -> (Text, attachments.File) {
  claim succeeds == (state.kits.row(id) is some(kit) and 0 <= number < kit.repair.replacements.size)
  claim if succeeds {
    state.kits.row(id) is some(kit)
      and kit.repair.replacements.get(number)?.path == some(result.0)
      and identical(stored_content(state, kit.release, result.0), some(result.1))
  }

  error.found(state.kits.read(id, kit => {
    finding = kit.repair.replacements.get(number) else fail error.not_found()
    (copy finding.path, content_of(state, kit.release, finding.path))
  }))
}

fn describe(state: State, id: Str, kit: Kit) -> KitView {
  claim result.id == id and shows(result, state, kit)

  var files = List<Replacement>()
  for number, finding in kit.repair.replacements {
    content = content_of(state, kit.release, finding.path)
    files.push(Replacement {
      path: finding.path,
      fault: finding.fault,
      sha256: content.sha256,
      size: content.blob.size,
      url: "/kits/{id}/files/{number}",
    })
  }

  comparison = state.comparisons.get(id)
  KitView {
    id,
    product: kit.release.0,
    version: kit.release.1,
    expires_at: kit.expires_at,
    files,
    settings_left_out: kit.repair.left_out,
    extra_path_ids: kit.repair.extra_path_ids.map(path_id => in_hex(path_id)),
    likely: comparison?.likely,
    extra_paths: comparison?.extra_paths,
  }
}

fn in_hex(path_id: u64) -> Text { codec.hex(path_id.be_bytes()) }

fn content_of(state: State, release: ReleaseKey, path: Str) -> attachments.File {
  state.files.get((release.0, release.1, path))?.content else panic("a kit's files are all stored")
}
