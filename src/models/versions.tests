// A plain model of finding a machine's version, for someone who can see all of the files.
import json
import server/scenarios
import ../main { with_server }
import ../samples { Sample, by_path, file, has_path }
import ../sketch_text
import ../scenes/helpers {
  is_kit_for, is_refusal, likely, paths_with, release_at, sketch_of, submit_to_product, unpack,
}
import ./folders { Contents, Folder, Mark, files_in, model_paths }

with scenarios

// Two of these with different `bulk` are usually too far apart for a sketch of 32 cells.
data Tree { folder: Folder, bulk: Contents }

data DrawnRelease { tree: Tree, mark: Mark?, is_uploaded: Bool }
type DrawnReleases = List<DrawnRelease> where 1 <= it.size <= 4
type ReleaseNumber = Int where 0 <= it < 4

const model_versions: List<Text> = ["1", "1.0", "10", "2"]

fn Tree.files(self) -> List<Sample> {
  count = if @bulk is :absent { 0 } else { 16 }
  by_path(
    files_in(@folder) + List.filled_by(count, at => file("z{at}", @bulk.name)) + [file("x", "")]
  )
}

fn DrawnRelease.has_as_settings(self, path: Str) -> Bool {
  has_path(@tree.files(), path) and @mark is some(mark) and mark.covered.has(path)
}

// The position and the counts of each likely release, for someone who can see all of the files.
fn likely_by_looking(releases: [DrawnRelease], installed: [Sample]) -> List<(Int, Int, Int)> {
  skipped = model_paths.filter(path => releases.any(release => release.has_as_settings(path)))
  all = List.filled_by(releases.size, at => {
    files = releases[at].tree.files()
    wrong = files.count(it => not installed.has(it) and not skipped.has(it.path))
    extra = installed.count(it => not has_path(files, it.path) and not skipped.has(it.path))
    (at, wrong, extra)
  })

  all.filter(mine => all.all(other => {
    other.1 > mine.1 or other.2 > mine.2 or (other.1, other.2) == (mine.1, mine.2)
  }))
}

test "a product's answer agrees with a plain look at the files, and with its releases' own routes" (
  releases: DrawnReleases,
  machine: Tree,
  to: ReleaseNumber?,
) {
  with_server(() => {
    (installed, sketch) = (machine.files(), sketch_of(machine.files()))
    named = to.map(number => number % releases.size)
    for at, release in releases {
      marks: List<Text> = if release.mark is some(given)
          and given.covered.any(path => release.has_as_settings(path)) {
        [given.mark]
      } else {
        []
      }

      if release.is_uploaded or named == some(at) {
        release_at(model_versions[at]).publish(release.tree.files(), marks)
      } else {
        expect release_at(model_versions[at]).list(release.tree.files(), marks).status() == 201
      }
    }

    reply = submit_to_product(sketch, named.map(at => model_versions[at][..]))
    decodes = releases.any(release => {
      shipped = sketch_text.read(sketch_of(release.tree.files()))
      sketch_text.read(sketch).minus(shipped).decode() is not none
    })

    expect is_refusal(reply, 422, "sketch_too_small") == not decodes
    if not decodes { return }

    best = likely_by_looking(releases, installed)
    expect likely(reply) == best.map(it => "({model_versions[it.0]}, {it.1}, {it.2})").join(", ")
    if named is none and (best.size > 1 or not releases[best[0].0].is_uploaded) {
      expect is_refusal(
        reply,
        409,
        if best.size > 1 { "which_version" } else { "release_incomplete" },
      )
      return
    }

    chosen = named else best[0].0
    (release, files) = (releases[chosen], releases[chosen].tree.files())
    expect is_kit_for(reply, model_versions[chosen])
    expect unpack(reply)
      == files.filter(it => not installed.has(it) and not release.has_as_settings(it.path))

    extra_paths = installed.map(it => copy it.path).filter(path => {
      not has_path(files, path) and releases.any(other => has_path(other.tree.files(), path))
    })

    expect reply.json_at("extra_paths") == json.encode(extra_paths)

    own = release_at(model_versions[chosen]).submit(sketch_of(installed, 1000))
    for list in ["settings_left_out", "extra_path_ids"] {
      expect reply.json_at(list) == own.json_at(list)
    }

    expect paths_with(reply, "altered") == paths_with(own, "altered")
  })
}
