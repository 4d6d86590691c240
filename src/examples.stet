// The route that builds an example sketch from a listing, as an agent would from a real folder.
import json { Json }
import server/http { Request, SignedIn }
import server/verbs { Verbs }
import ./fingerprint
import ./limits
import ./listing { Listing }
import ./sketch { CellCount, Sketch }
import ./sketch_text

pub fn add_routes(edit router: http.Router<Text>) {
  router.with(limits.whole_release, group => group.read("POST /sketches", build))
}

data Wanted is Json { files: Listing, cells: CellCount = 32 }
data Example is Json { cells: Int, sketch: Text }

fn build(_: SignedIn<Text>, request: Request, wanted: Wanted) -> Example {
  request.compute(() => {
    listing.check_paths(wanted.files)
    table = Sketch.of_fingerprints(wanted.files.map(entry => fingerprint.of(entry)), wanted.cells)
    Example { cells: wanted.cells, sketch: sketch_text.write(table) }
  })
}
