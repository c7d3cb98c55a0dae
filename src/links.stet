// Finds what has to stay where it is, so that the tree's symbolic links go on working.
import file_details { resolve_inside_text }
import io
import system
import unicode
import ./tree { Tree, join, split_path }

// Returns the paths of the links, and of all that they lead to or through. A link that can't be
// followed gets a gap.
pub fn read_linked(top: Path, jobs: Tree, edit gaps: List<io.Error>) -> Set<Text> {
  root = io.Folder.open_to_read(top)
  var linked = Set.of(jobs.links)
  for link in jobs.links {
    stops = stops_of(top, root, link) catch e {
      gaps.push(io.Error { path: link, reason: e.reason })
      continue
    }

    linked.extend(stops)
  }

  as_listed(jobs, linked)
}

// The real path of each name in a link's target. Another link among them has stops of its own.
fn stops_of(top: Path, root: io.Folder, link: Str) -> List<Text> {
  var target = system.decode_file_name(file_details.link_target_in(root, link))
  var stops = List<Text>(), route = copy split_path(link).0
  if target.starts_with("/") {
    target = below_top(top, link, target) else fail root.error(link, :changed)
    route = ""
  }

  for name in target.split('/') {
    if name is "" | "." { continue }
    route = join(route, name)
    if name != ".." { stops.push(resolve_inside_text(top, route, :keep_link)) }
  }

  stops
}

// Returns the part of a link's absolute target that's below the top. The top may have several
// absolute paths, so this drops names until the rest leads where the link does.
fn below_top(top: Path, link: Str, target: Str) -> Text? {
  end = resolve_inside_text(top, link, :follow)
  names = target.split('/').list()
  for dropped in 1..=names.size {
    route = "./" + names[dropped..].join("/")
    other_end = resolve_inside_text(top, route, :follow) catch _ { continue }
    if other_end == end { return route }
  }

  none
}

// On a disk that ignores case, a link may spell a name differently from its folder's listing.
fn as_listed(jobs: Tree, paths: Set<Text>) -> Set<Text> {
  if paths.is_empty() { return paths }

  var listed = Set<Text>()
  for folder, entries in jobs.folders {
    for entry in entries { listed.add(join(folder, entry.name)) }
  }

  respelled = Set.of(paths.difference(listed).map(path => unicode.fold_simple(path)))
  listed.retain(path => paths.has(path) or respelled.has(unicode.fold_simple(path)))
  listed
}
