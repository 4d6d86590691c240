// The rules that every change to the stored data has to pass. A change that breaks one saves
// nothing, and gets 500 unless the rule has a message.
//
// `tx.keeps_rule` checks a rule on every change, and the `proved require` after it proves that no
// route or job can break it. `tx.guard_rule` only checks. state.tests breaks each rule on purpose,
// which sets `tx.skips_proof`, so any other proof about a change has to leave those out.
// package.stet lets nothing in the server set it.
part of state

pub State is saved_state.Stored {
  keeps_files = true

  fn rules(before: State, after: State, edit tx: Tx) {
    // A new table has to be named here, as a reminder to give it rules.
    State { releases: _, files: _, kits: _, comparisons: _ } = after

    // Releases
    only_staff_change_releases(before, after, edit tx)
    releases_are_removed_whole(before, after, edit tx)

    // Their files
    files_are_only_uploaded_or_marked(before, after, edit tx)
    new_paths_stay_inside(before, after, edit tx)
    uploads_have_the_listed_hash(before, after, edit tx)

    // Kits. The quota is last, so that its 409 never hides the 500 for a bug.
    kits_come_from_whole_releases(before, after, edit tx)
    kits_spare_settings(before, after, edit tx)
    kits_are_never_edited(before, after, edit tx)
    comparisons_go_with_their_kits(before, after, edit tx)
    kits_fit_in_the_quota(before, after, edit tx)

    if not tx.skips_proof {
      proved require if before.is_valid() { after.is_valid() }
    }
  }
}

fn only_staff_change_releases(before: State, after: State, edit tx: Tx) {
  untouched = after.releases.all_changes(before.releases, (_, _, _) => false)
    and after.files.all_changes(before.files, (_, _, _) => false)

  holds = tx.role >= access.release_role or untouched
  kept = tx.keeps_rule("only release staff change releases", holds)
  proved require kept
}

fn releases_are_removed_whole(before: State, after: State, edit tx: Tx) {
  holds = after.releases.all_changes(before.releases, (key, _, _) => {
    after.releases.has(key)
      or (after.files.count_under(key) == 0 and after.kits.count_by(it => it.release, key) == 0)
  })

  kept = tx.keeps_rule("a release's files and kits are removed with it", holds)
  proved require kept
}

fn files_are_only_uploaded_or_marked(before: State, after: State, edit tx: Tx) {
  holds = after.files.all_changes(before.files, ((product, version, _), old_file, new_file) => {
    match (old_file, new_file) {
      (none, _) =>
        not before.releases.has((product, version)) and after.releases.has((product, version))
      (_, none) => not after.releases.has((product, version))
      (some(was), some(file)) => {
        (file.content is not none or was.content is none)
          and file.sha256 == was.sha256
          and (file.is_settings or not was.is_settings)
      }
    }
  })

  kept = tx.keeps_rule("a release's files change only by being uploaded or marked", holds)
  proved require kept
}

// This is a rule and not the key's type, since a narrower key would take an upgrade that can't be
// undone. It skips old files, since a release that an earlier build stored may have a drive part.
fn new_paths_stay_inside(before: State, after: State, edit tx: Tx) {
  holds = after.files.all_changes(before.files, ((_, _, path), old_file, _) => {
    old_file is not none or file_paths.is_safe_to_release(path)
  })

  kept = tx.keeps_rule("a file's path is inside the product's folder", holds)
  proved require kept

  // `is_valid` proves the rest of the harm away, but can't speak of drive parts for that same
  // reason.
  if not tx.skips_proof {
    proved require every key: FileKey {
      if after.files.has(key) and not before.files.has(key) {
        not path_safety.any_part_may_be_drive(key.2.bytes)
      }
    }
  }
}

fn uploads_have_the_listed_hash(before: State, after: State, edit tx: Tx) {
  holds = after.files.all_changes(before.files, (_, _, new_file) => {
    file = new_file else return true
    content = file.content else return true
    content.sha256 == file.sha256
  })

  kept = tx.keeps_rule("a file's bytes have the hash that was listed", holds)
  proved require kept
}

fn kits_come_from_whole_releases(before: State, after: State, edit tx: Tx) {
  holds = after.kits.all_new_values(
    before.kits,
    kit => kit.release,
    release => {
      after.releases.has(release) and after.awaited_count(release) == 0
    },
  )

  kept = tx.keeps_rule("a kit comes from a release that's all uploaded", holds)
  proved require kept
}

// No kit has a settings file. A change can break that from either side, by adding a kit or by
// marking a file, so each side has a check that reads only the rows that changed.
fn kits_spare_settings(before: State, after: State, edit tx: Tx) {
  new_kits_have_none = after.kits.all_changes(before.kits, (_, _, new_kit) => {
    kit = new_kit else return true
    kit.repair.replacements.all(finding => {
      after.files.get((kit.release.0, kit.release.1, finding.path))?.is_settings == false
    })
  })

  new_settings_are_in_none =
    newly_marked(before, after).all((key, paths) => after.kits_replacing(key, paths).is_empty())

  kept = tx.keeps_rule(
    "a kit has only its release's files, and none of its settings",
    new_kits_have_none,
  )
  proved require kept

  // The proof of this side is part of `is_valid`.
  tx.guard_rule("a kit is removed when one of its files is marked", new_settings_are_in_none)
}

// For each release, the paths of the files that a change turned into settings.
fn newly_marked(before: State, after: State) -> Map<ReleaseKey, Set<Text>> {
  var marked = Map<ReleaseKey, Set<Text>>()
  _ = after.files.all_changes(before.files, ((product, version, path), old_file, new_file) => {
    if old_file?.is_settings == false and new_file?.is_settings == true {
      marked.get_or_insert((product, version), Set()).add(path)
    }

    true
  })

  marked
}

fn kits_are_never_edited(before: State, after: State, edit tx: Tx) {
  holds = after.kits.all_changes(before.kits, (_, old_kit, new_kit) => {
    old_kit is none or new_kit is none
  })

  kept = tx.keeps_rule("a kit is never edited", holds)
  proved require kept
}

fn comparisons_go_with_their_kits(before: State, after: State, edit tx: Tx) {
  State { kits, comparisons, .. } = after
  with_its_kit = comparisons.all_changes(before.comparisons, (id, _, new_row) => {
    comparison = new_row else return not kits.has(id)
    not before.kits.has(id) and kits.get(id)?.comparison_lines == some(comparison.line_count())
  })

  none_left = kits.all_changes(before.kits, (id, _, _) => kits.has(id) or not comparisons.has(id))
  holds = with_its_kit and none_left
  kept = tx.keeps_rule("a comparison is saved, counted and removed with its kit", holds)
  proved require kept
}

// An honest request can break this one, so it has a message and no proof.
fn kits_fit_in_the_quota(before: State, after: State, edit tx: Tx) {
  holds = after.kits.all_new_values(
    before.kits,
    kit => kit.requested_by,
    caller => {
      after.kits.sum_by(it => it.lines_of, caller) <= limits.max_kit_lines_per_caller
    },
  )

  tx.guard_rule(
    "a caller's kits fit in their quota",
    holds,
    message: "You have too many kits. Remove some with DELETE /kits/:id, or wait for them to expire.",
  )
}

// The rules above are each about one change. This is what they add up to, for all that's stored.
pub spec fn State.is_valid(self) -> Bool {
  are_files_valid = every key: FileKey {
    if @files.row(key) is some(file) {
      @releases.has((key.0, key.1))
        and file_paths.is_file_path(key.2)
        and if file.content is some(content) { content.sha256 == file.sha256 }
    }
  }

  are_kits_valid = every id: Text {
    if @kits.row(id) is some(kit) {
      @releases.has(kit.release) and every finding in kit.repair.replacements {
        @files.row((kit.release.0, kit.release.1, finding.path)) is some(file)
          and not file.is_settings
          and file.content is not none
      }
    }
  }

  are_files_valid and are_kits_valid
}

pub proof fn new_state_is_valid() { claim State {}.is_valid() }

// Whether a kit may have this file: it's in the product's folder, it isn't the customer's settings,
// and the bytes that were listed for it are stored.
pub spec fn State.may_serve(self, release: ReleaseKey, path: Text) -> Bool {
  path_safety.stays_inside(path.bytes)
    and @files.row((release.0, release.1, path)) is some(file)
    and not file.is_settings
    and file.content?.sha256 == some(file.sha256)
}

pub proof fn kits_do_no_harm(state: State, id: Text) {
  require state.is_valid()
  claim if state.kits.row(id) is some(kit) {
    every finding in kit.repair.replacements { state.may_serve(kit.release, finding.path) }
  }

  if state.kits.row(id) is some(kit) {
    prove every finding in kit.repair.replacements {
      path_safety.stays_inside(finding.path.bytes)
    } by {
      path_safety.no_path_leads_out(finding.path)
    }
  }
}
