// Reads a path that may have several revisions, as "4471/rev10/cope_v2.nc" has, and trusts none of
// them above the others.
import ./full_names { FullName }
import ./names { parse_outside_marks }
import ./revision_marks { possible_revisions }
import ./revisions { Revision }
import ./tree { split_extension }

// The revisions are in the path's order, and `rest` is what it means without them.
pub data Lineage { revisions: List<Revision>, rest: FullName }

pub fn Lineage.of_folder(path: Str) -> Lineage {
  var lineage = Lineage { revisions: [], rest: FullName {} }
  for name in path.split('/') { lineage = lineage.below(name, true) }
  lineage
}

pub fn Lineage.below(self, name: Str, is_folder: Bool) -> Lineage {
  (stem, extension) = split_extension(name, is_folder)
  marks = possible_revisions(stem)
  Lineage {
    revisions: copy @revisions + marks.map(mark => copy mark.revision),
    rest: @rest.below(parse_outside_marks(stem, marks, extension)),
  }
}
