// A kit that's been worked out and isn't saved yet. Only a draft can be saved as a kit, and a draft
// can only be made from a snapshot and the right repair for it.
import error
import server/saved_state { Tx }
import ./limits
import ./repair_specs
import ./repairs { Repair, Shipped }
import ./sketch { Sketch }
import ./snapshots { Snapshot, is_stored }
import ./state { KeyUse, ReleaseKey, State }
import ./versions { Comparison }

pub type Draft {
  pub readonly release: ReleaseKey,
  pub readonly release_id: Text,
  pub readonly repair: Repair,
  pub readonly replaced: List<Shipped>,  // the replacements, as the snapshot had them
  pub readonly comparison: Comparison?,
}
  claim every finding in @repair.replacements {
    any file in @replaced { file.path == finding.path and not file.is_settings }
  }

pub fn Draft.new(
  snapshot: Snapshot,
  take repair: Repair,
  submitted: ProofOnly<Sketch>,
  take comparison: Comparison? = none,
) -> Draft {
  proved require repair_specs.answers(repair, snapshot.files, submitted)
  claim result.release == snapshot.key and result.release_id == snapshot.id
  claim result.repair == old repair and every file in result.replaced { snapshot.files.has(file) }
  claim result.comparison == old comparison

  paths = Set.of(repair.replacements.map(finding => finding.path))
  replaced = snapshot.files.filter(file => paths.has(file.path))
  Draft { release: snapshot.key, release_id: snapshot.id, repair, replaced, comparison }
}

// Whether the store still has what the draft was made from. The id shows that the release wasn't
// replaced. A proof about one change can't know that, so the kit's own files are compared too.
pub spec fn Draft.is_current(self, state: State) -> Bool {
  state.releases.row(@release)?.id == some(@release_id)
    and state.awaited_count(@release) == 0
    and every file in @replaced { is_stored(file, state, @release) }
}

pub fn Draft.check_current(self, state: State) {
  claim succeeds == @is_current(state)

  if state.releases.get(@release)?.id != some(@release_id) or state.awaited_count(@release) != 0 {
    fail error.conflict("the release was removed meanwhile", code: "release_removed")
  }

  // In the same release, only an added mark can make a file differ.
  is_same = @replaced.all(file => {
    state.files.get((@release.0, @release.1, file.path)) is some(row)
      and row.sha256 == file.sha256
      and row.is_settings == file.is_settings
  })

  if not is_same {
    fail error.conflict(
      "a file was marked as settings meanwhile, so send the sketch again",
      code: "settings_changed",
    )
  }
}

// Saves the draft as a kit of the change's caller, and returns its id.
pub fn Draft.save(self, edit state: State, edit tx: Tx, key_use: KeyUse?) -> Text {
  claim succeeds == @is_current(old state)
  claim if succeeds {
    state.kits.row(result) is some(kit)
      and kit.release == @release
      and kit.repair == @repair
      and state.comparisons.row(result) == @comparison
  }

  id = tx.new_id()
  state.add_kit(id, self, tx.user_id, key_use, tx.now + limits.kit_lifetime)
  id
}
