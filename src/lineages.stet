// Reads a path that may have several revisions, as "4471/rev10/cope_v2.nc" has, and trusts none of
// them above the others.
import ./full_names { FullName }
import ./names { parse_outside_marks }
import ./places { Place, Reach, Scope }
import ./revision_marks { possible_revisions }
import ./revisions { Revision }
import ./shortlists { Shortlists, ShownFile }
import ./tree { split_extension }

// The revisions are in the path's order, and `rest` is what it means without them.
pub data Lineage { revisions: List<Revision>, rest: FullName }

pub fn Lineage.of_folder(path: Str) -> Lineage {
  var lineage = Lineage { revisions: [], rest: FullName {} }
  for name in path.split('/') { lineage = lineage.below(name, true) }
  lineage
}

pub fn Lineage.below(self, name: Str, is_folder: Bool) -> Lineage {
  (stem, extension) = split_extension(name, is_folder)
  marks = possible_revisions(stem)
  Lineage {
    revisions: copy @revisions + marks.map(mark => copy mark.revision),
    rest: @rest.below(parse_outside_marks(stem, marks, extension)),
  }
}

// The shown files, once for each revision in their paths. The key is what a path means without its
// revisions, and those that come before this one.
pub type LineageIndex { files: Shortlists<(Text, List<Revision>)> }

pub fn LineageIndex.new() -> LineageIndex { LineageIndex { files: Shortlists() } }

pub fn LineageIndex.add(edit self, lineage: Lineage, scopes: [Scope], file: ShownFile) {
  job_key = lineage.rest.job_key()
  for at, revision in lineage.revisions {
    @files.add((job_key, copy lineage.revisions[..at]), scopes, ShownFile { ..file, revision })
  }
}

// Returns a shown file that's older at the first of its path's revisions that differs. It looks no
// further than `limit`.
pub fn LineageIndex.find_older(self, hidden: Lineage, place: Place, limit: Reach) -> Text? {
  job_key = hidden.rest.job_key()
  for at, revision in hidden.revisions {
    key = (job_key, copy hidden.revisions[..at])
    reach = @files.reach(key, place)
    if Int(reach) > Int(limit) { return none }

    shown = @files.latest_of(key, place.scopes(reach))
    if shown.all(file => revision.is_later_than(file.revision) != false) {
      return shown.first()?.path
    }

    if shown.any(file => file.revision.is_later_than(revision) == true) { return none }
  }

  none
}
