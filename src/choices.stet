// Chooses the release that a product's sketch gets a kit for, and works that kit out.
import error
import ./catalogs { Catalog }
import ./diagnosis
import ./differences { Decoding }
import ./drafts { Draft }
import ./installations
import ./limits
import ./repair_specs
import ./sketch { Sketch }
import ./snapshots { Snapshot }
import ./state { State }
import ./versions { Comparison, Score }

pub type Choice =
  | kit(Draft)
  | several(likely: List<Score>)
  | incomplete(likely: List<Score>)  // The one likely release isn't all uploaded.

// Fails if no sketch could get a kit.
pub fn check_open(
  state: State,
  product: Str,
  to: Text?,
  max_files: Int = limits.max_compared_files,
) {
  if state.releases.count_under(product) == 0 { fail error.not_found() }
  if to is some(version) { _ = snapshots.uploaded_release(state, (product, version)) }
  if state.files.count_under(product) > max_files {
    fail error.conflict(
      "the product's releases list too many files to compare, so use a release's own route",
      code: "product_too_large",
    )
  }
}

spec fn beats_the_rest(version: Text, scores: [Score]) -> Bool {
  any own in scores {
    own.version == version
      and every other in scores { other.version == version or versions.is_better(own, other) }
  }
}

pub fn choose(state: State, product: Str, to: Text?, submitted: Sketch) -> Decoding<Choice> {
  // A kit is the one that was drafted here, for the named release if there is one.
  claim if succeeds and result is :decoded(:kit(draft)) {
    any Draft.new returned made { identical(made, draft) }
      and draft.release.0 == product
      and (to is none or to == some(draft.release.1))
  }

  // It comes from a sketch that decoded, and mends that machine. Unless its release was named, that
  // beats every other.
  claim before Draft.new(release, repair, table, comparison) {
    any Catalog.of(_, listed) returned catalog {
      listed == product and any installations.recover(releases, sent) returned found {
        releases == catalog.releases
          and sent == submitted
          and table == submitted
          and found is :decoded(installed)
          and release.matches(state)
          and repair_specs.restores(repair, release.files, installed)
          and comparison?.likely == some(versions.unbeaten(versions.scores(catalog, installed)))
          and (to is not none or beats_the_rest(release.key.1, versions.scores(catalog, installed)))
      }
    }
  }

  claim if succeeds and result is :needs_cells(size) { size > submitted.cells.size }

  catalog = Catalog.of(state, product)
  installed = match installations.recover(catalog.releases, submitted) {
    :decoded(prints) => prints
    :needs_cells(size) => return :needs_cells(size)
    :too_many_differences => return :too_many_differences
    :impossible => return :impossible
  }

  likely = versions.unbeaten(versions.scores(catalog, installed))
  if to is none {
    if likely.size > 1 { return :decoded(:several(likely)) }
    if state.awaited_count((product, likely[0].version)) > 0 {
      return :decoded(:incomplete(likely))
    }
  }

  release = Snapshot.of(state, (product, to else likely[0].version))
  repair = diagnosis.repair_known(release.files, installed, submitted) else return :impossible
  extra_paths = catalogs.listed_paths(state, product, repair.extra_path_ids)
  :decoded(:kit(Draft(release, repair, proof_only(submitted), Comparison { likely, extra_paths })))
}
