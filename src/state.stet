// The stored data, and the rules that every change to it has to pass.
import server/attachments
import server/saved_state { Tx }
import server/store
import ./access
import ./diagnosis { Repair }
import ./drafts { Draft }
import ./file_paths
import ./limits
import ./listing { Digest, Entry }
import ./path_safety
import ./versions { Comparison }

// A product's name or a version. It needs no escaping in a URL.
pub type Name = Text where is_name(it)

fn is_name(text: Str) -> Bool {
  1 <= text.size <= 100
    and text[0] != '.'
    and text.bytes.all(byte => byte.is_letter() or byte.is_digit() or byte is '.' | '-' | '_' | '+')
}

pub type ReleaseKey = (Text, Text)     // a product and a version
pub type FileKey = (Text, Text, Text)  // a product, a version and a path

// The id tells a release from one that had the same name and was removed.
pub data Release { id: Text, created_by: Text, created_at: Moment }

// `content` is none until the file is uploaded.
pub data ReleaseFile { sha256: Digest, is_settings: Bool, content: attachments.File? = none }

pub data FileIndexes { awaited_by: store.Index<ReleaseKey> }

FileIndexes is store.Indexes<FileKey, ReleaseFile> {
  fn add_keys(edit self, key: FileKey, file: ReleaseFile) {
    if file.content is none { @awaited_by.add((key.0, key.1)) }
  }
}

// The SHA-256 of an idempotency key, and of the target and the body that were sent under it.
pub data KeyUse { key: [u8; 32], request: [u8; 32] }

pub data Kit {
  release: ReleaseKey,
  repair: Repair,
  requested_by: Text,
  expires_at: Moment,
  comparison_lines: Size = 0,  // in its row of `comparisons`, if it has one
  key_use: KeyUse? = none,     // if it's the first kit under its requester's key
}

pub data KitIndexes {
  pub expiry: store.Due,
  pub release: store.Index<ReleaseKey>,
  pub key: store.Index<(Text, [u8; 32])>,
  lines_of: store.Index<Text>,
}

KitIndexes is store.Indexes<Text, Kit> {
  fn add_keys(edit self, _id: Text, kit: Kit) {
    @expiry.add(kit.expires_at)
    @release.add(kit.release)
    if kit.key_use is some(used) { @key.add_unique((kit.requested_by, used.key)) }
    @lines_of.add_amount(kit.requested_by, kit.line_count())
  }
}

// What a kit counts for in its requester's quota: a line for each entry of its lists, and 100 for
// itself, since empty kits also take memory, and time to remove.
fn Kit.line_count(self) -> Size {
  100
    + @repair.replacements.size
    + @repair.left_out.size
    + @repair.extra_path_ids.size
    + @comparison_lines
}

pub type State {
  pub releases: store.Table<ReleaseKey, Release> = store.Table(),
  pub files: store.Table<FileKey, ReleaseFile, store.InMemory, FileIndexes> = store.Table(),
  pub readonly kits: store.Table<Text, Kit, store.InMemory, KitIndexes> = store.Table(),

  // For each kit that came from its product's route, under the kit's id. It's apart because a row
  // holds 64 MiB, and a repair and its extra paths can each have a whole release's paths.
  pub readonly comparisons: store.Table<Text, Comparison> = store.Table(),
}

pub State is store.Tables

pub fn State.new() -> State { State {} }

pub const database = saved_state.Database<State>.new()

// The number of a release's files that are still to be uploaded.
pub fn State.awaited_count(self, release: ReleaseKey) -> Int {
  // The rules and the routes both rely on this, so only this claim would notice a slip in its
  // index.
  claim (result == 0) == every key: FileKey {
    if (key.0, key.1) == release and @files.row(key) is some(file) { file.content is not none }
  }

  @files.count_by(it => it.awaited_by, release)
}

// Whether a kit may have this file: it's in the product's folder, it isn't the customer's settings,
// and the bytes that were listed for it are stored.
pub spec fn State.may_serve(self, release: ReleaseKey, path: Text) -> Bool {
  path_safety.stays_inside(path.bytes)
    and @files.row((release.0, release.1, path)) is some(file)
    and not file.is_settings
    and file.content?.sha256 == some(file.sha256)
}

// The rules below are each about one change. This is what they add up to, for all that's stored.
pub spec fn State.is_valid(self) -> Bool {
  are_files_valid = every key: FileKey {
    if @files.row(key) is some(file) {
      @releases.has((key.0, key.1))
        and file_paths.is_file_path(key.2)
        and if file.content is some(content) { content.sha256 == file.sha256 }
    }
  }

  are_kits_valid = every id: Text {
    if @kits.row(id) is some(kit) {
      @releases.has(kit.release) and every finding in kit.repair.replacements {
        @files.row((kit.release.0, kit.release.1, finding.path)) is some(file)
          and not file.is_settings
          and file.content is not none
      }
    }
  }

  are_files_valid and are_kits_valid
}

pub proof fn new_state_is_valid() { claim State {}.is_valid() }

pub proof fn kits_do_no_harm(state: State, id: Text) {
  require state.is_valid()
  claim if state.kits.row(id) is some(kit) {
    every finding in kit.repair.replacements { state.may_serve(kit.release, finding.path) }
  }

  if state.kits.row(id) is some(kit) {
    prove every finding in kit.repair.replacements {
      path_safety.stays_inside(finding.path.bytes)
    } by {
      path_safety.no_path_leads_out(finding.path)
    }
  }
}

pub fn State.add_release(
  edit self,
  key: ReleaseKey,
  take release: Release,
  entries: [Entry],
  settings_paths: Set<Text>,
) {
  claim every entry in entries {
    @files.row((key.0, key.1, entry.path)) is some(file)
      and file.sha256 == entry.sha256
      and file.is_settings == settings_paths.has(entry.path)
      and file.content is none
  }

  claim every file: FileKey {
    is_listed = (file.0, file.1) == key and any entry in entries { entry.path == file.2 }
    is_listed or identical(@files.row(file), (old @files).row(file))
  }

  @releases.insert(key, release)
  for entry in entries {
    file = ReleaseFile { sha256: entry.sha256, is_settings: settings_paths.has(entry.path) }
    @files.insert((key.0, key.1, entry.path), file)
  }
}

// Its kits go too, or they'd serve the files of a later release with the same name.
pub fn State.remove_release(edit self, key: ReleaseKey) {
  // It takes all that's the release's, and nothing that's another's.
  claim @releases.differs_only_at(old @releases, key) and not @releases.has(key)
  claim every file: FileKey {
    was = (old @files).row(file)
    identical(@files.row(file), if (file.0, file.1) == key { none } else { was })
  }

  claim every id: Text {
    was = (old @kits).row(id)
    identical(@kits.row(id), if was?.release == some(key) { none } else { was })
  }

  claim every id: Text {
    is_removed = (old @kits).row(id)?.release == some(key)
    identical(@comparisons.row(id), if is_removed { none } else { (old @comparisons).row(id) })
  }

  claim @kits.count_by(it => it.release, key) == 0

  @releases.remove(key)
  _ = @files.remove_range(:under(key))
  ids = @kits.all_with_key(it => it.release, key).keys()
  prove every id: Text { ids.has(id) == (@kits.row(id)?.release == some(key)) }
  @remove_kits(ids)
  prove every id: Text { not @kits.rows_with(it => it.release, key).has(id) }
  prove @kits.rows_with(it => it.release, key).size() == 0
}

// Makes these files settings. A kit that has one is removed, or it would overwrite the customer's.
pub fn State.add_settings(edit self, key: ReleaseKey, paths: Set<Text>) {
  // Of all the releases and their files, only these flags change.
  claim identical(@releases, old @releases)
  claim every file: FileKey {
    is_named = (file.0, file.1) == key and paths.has(file.2)
    if is_named and (old @files).row(file) is some(was) {
      identical(@files.row(file), some(ReleaseFile { ..was, is_settings: true }))
    } else {
      identical(@files.row(file), (old @files).row(file))
    }
  }

  claim every id: Text {
    was = (old @kits).row(id)
    identical(@kits.row(id), if replaces_any(was, key, paths) { none } else { was })
  }

  @remove_kits(@kits_replacing(key, paths))
  for path in paths {
    invariant every file: FileKey {
      is_done = (file.0, file.1) == key and paths.has(file.2) and not _rest.has(file.2)
      if is_done and (old @files).row(file) is some(was) {
        identical(@files.row(file), some(ReleaseFile { ..was, is_settings: true }))
          and if was.content is some(content) { content.sha256 == was.sha256 }
      } else {
        identical(@files.row(file), (old @files).row(file))
      }
    }

    _ = @files.update((key.0, key.1, path), file => {
      // A proof can't assume that the rows which are already stored obey the rules.
      if file.content is some(content) and content.sha256 != file.sha256 {
        panic("a stored upload has its listed hash")
      }

      file.is_settings = true
    })
  }
}

spec fn replaces_any(row: Kit?, key: ReleaseKey, paths: Set<Text>) -> Bool {
  row is some(kit)
    and kit.release == key
    and any finding in kit.repair.replacements { paths.has(finding.path) }
}

// The ids of the release's kits that have any of these files.
fn State.kits_replacing(self, key: ReleaseKey, paths: Set<Text>) -> List<Text> {
  claim every id: Text { result.has(id) == replaces_any(@kits.row(id), key, paths) }

  @kits.all_with_key(it => it.release, key).keys().filter(id => {
    @kits.read(id, kit => kit.repair.replacements.any(it => paths.has(it.path))) == some(true)
  })
}

// For each release, the paths of the files that a change turned into settings.
fn newly_marked(before: State, after: State) -> Map<ReleaseKey, Set<Text>> {
  var marked = Map<ReleaseKey, Set<Text>>()
  _ = after.files.all_changes(before.files, ((product, version, path), old_file, new_file) => {
    if old_file?.is_settings == false and new_file?.is_settings == true {
      marked.get_or_insert((product, version), Set()).add(path)
    }

    true
  })

  marked
}

pub fn State.add_kit(
  edit self,
  id: Str,
  draft: Draft,
  requested_by: Str,
  key_use: KeyUse?,
  expires_at: Moment,
) {
  claim succeeds == draft.is_current(old self)
  claim if succeeds {
    @kits.row(id) is some(kit) and kit.release == draft.release and kit.repair == draft.repair
  }

  claim if succeeds { @comparisons.row(id) == draft.comparison }

  draft.check_current(self)
  if @comparisons.has(id) { panic("a new kit's id is unused") }
  if draft.comparison is some(comparison) { @comparisons.insert(id, comparison) }
  @kits.insert(id, Kit {
    release: draft.release,
    repair: draft.repair,
    requested_by,
    expires_at,
    comparison_lines: draft.comparison?.line_count() else 0,
    key_use,
  })
}

pub fn State.remove_kit(edit self, id: Str) {
  @kits.remove(id)
  @comparisons.remove(id)
}

fn State.remove_kits(edit self, ids: [Text]) {
  claim identical(@releases, old @releases) and identical(@files, old @files)
  claim @has_lost_just(ids, old self)

  for done, id in ids {
    invariant @has_lost_just(ids[..done], old self)

    @remove_kit(id)
  }
}

// Whether these kits and their comparisons are gone, and the others are as they were.
spec fn State.has_lost_just(self, ids: [Text], earlier: State) -> Bool {
  every id: Text {
    identical(@kits.row(id), if ids.has(id) { none } else { earlier.kits.row(id) })
      and identical(
        @comparisons.row(id),
        if ids.has(id) { none } else { earlier.comparisons.row(id) },
      )
  }
}

pub State is saved_state.Stored {
  keeps_files = true

  fn rules(before: State, after: State, edit tx: Tx) {
    State { releases, files, kits, comparisons } = after

    untouched = releases.all_changes(before.releases, (_, _, _) => false)
      and files.all_changes(before.files, (_, _, _) => false)

    by_staff = tx.role >= access.release_role or untouched
    kept_by_staff = tx.keeps_rule("only release staff change releases", by_staff)
    proved require kept_by_staff

    listing_fixed = files.all_changes(before.files, ((product, version, _), old_file, new_file) => {
      match (old_file, new_file) {
        (none, _) =>
          not before.releases.has((product, version)) and releases.has((product, version))
        (_, none) => not releases.has((product, version))
        (some(was), some(file)) => {
          (file.content is not none or was.content is none)
            and file.sha256 == was.sha256
            and (file.is_settings or not was.is_settings)
        }
      }
    })

    kept_listing_fixed =
      tx.keeps_rule("a release's files change only by being uploaded or marked", listing_fixed)
    proved require kept_listing_fixed

    // A stored path is plain text, since a narrower key would take an upgrade that can't be undone.
    paths_inside = files.all_changes(before.files, ((_, _, path), old_file, _) => {
      old_file is not none or file_paths.is_safe_to_release(path)
    })

    kept_paths_inside = tx.keeps_rule("a file's path is inside the product's folder", paths_inside)
    proved require kept_paths_inside

    removed_whole = releases.all_changes(before.releases, (key, _, _) => {
      releases.has(key)
        or (files.count_under(key) == 0 and kits.count_by(it => it.release, key) == 0)
    })

    kept_removed_whole =
      tx.keeps_rule("a release's files and kits are removed with it", removed_whole)
    proved require kept_removed_whole

    as_listed = files.all_changes(before.files, (_, _, new_file) => {
      file = new_file else return true
      content = file.content else return true
      content.sha256 == file.sha256
    })

    kept_as_listed = tx.keeps_rule("a file's bytes have the hash that was listed", as_listed)
    proved require kept_as_listed

    from_whole_release = kits.all_new_values(
      before.kits,
      kit => kit.release,
      release => { releases.has(release) and after.awaited_count(release) == 0 },
    )

    kept_from_whole_release =
      tx.keeps_rule("a kit comes from a release that's all uploaded", from_whole_release)
    proved require kept_from_whole_release

    spares_settings = kits.all_changes(before.kits, (_, _, new_kit) => {
      kit = new_kit else return true
      kit.repair.replacements.all(finding => {
        files.get((kit.release.0, kit.release.1, finding.path))?.is_settings == false
      })
    })

    kept_spares_settings =
      tx.keeps_rule("a kit has only its release's files, and none of its settings", spares_settings)
    proved require kept_spares_settings

    // The rule above only looks at new kits. This one is proved as part of `is_valid`.
    tx.guard_rule(
      "a kit is removed when one of its files is marked",
      newly_marked(before, after).all((key, paths) => after.kits_replacing(key, paths).is_empty()),
    )

    kits_fixed =
      kits.all_changes(before.kits, (_, old_kit, new_kit) => { old_kit is none or new_kit is none })

    kept_kits_fixed = tx.keeps_rule("a kit is never edited", kits_fixed)
    proved require kept_kits_fixed

    with_its_kit = comparisons.all_changes(before.comparisons, (id, _, new_row) => {
      comparison = new_row else return not kits.has(id)
      not before.kits.has(id) and kits.get(id)?.comparison_lines == some(comparison.line_count())
    })

    none_left = kits.all_changes(before.kits, (id, _, _) => kits.has(id) or not comparisons.has(id))
    kept_with_its_kit = tx.keeps_rule(
      "a comparison is saved, counted and removed with its kit",
      with_its_kit and none_left,
    )
    proved require kept_with_its_kit

    within_quota = kits.all_new_values(
      before.kits,
      kit => kit.requested_by,
      caller => {
        kits.sum_by(it => it.lines_of, caller) <= limits.max_kit_lines_per_caller
      },
    )

    tx.guard_rule(
      "a caller's kits fit in their quota",
      within_quota,
      message: "You have too many kits. Remove some with DELETE /kits/:id, or wait for them to expire.",
    )

    if not tx.skips_proof {
      proved require if before.is_valid() { after.is_valid() }

      // This isn't part of `is_valid`, since a release that an earlier build stored may break it.
      proved require every key: FileKey {
        if files.has(key) and not before.files.has(key) {
          not path_safety.any_part_may_be_drive(key.2.bytes)
        }
      }
    }
  }
}
