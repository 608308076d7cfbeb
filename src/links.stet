// Works out where a symbolic link below the application's folder leads. The runtime would follow
// one, but it refuses a link such as ../app/lib, which comes straight back in. And for one that
// leads out, it prints advice on package.stet that's of no use to an operator.
import file_details
import io
import system

// A folder is given by its path below the application's. `other` is a file, or nothing at all.
pub type Destination = outside | folder(List<Text>) | other

// Linux takes a longer chain for a loop.
const max_links = 40

// `link` is a path below `root`. Nothing outside `root` is looked at.
pub fn destination(root: Path, link: Str) -> Destination {
  top = parts_of(io.real_path(root))
  var place = copy top, pending = parts_of(link).reversed(), followed = 0
  while pending.pop() is some(name) {
    if name == ".." { _ = place.pop() } else { place.push(name) }
    if top.first_items(place.size) == place { continue }  // A real path has no links in it.
    if place.first_items(top.size) != top { return :outside }

    path = root.inside(place[top.size..].join("/")) else panic("each part is a plain name")
    kind = file_details.metadata(path, follow: false)?.kind
    if kind == :folder { continue }
    if kind != :link or followed == max_links { return :other }

    target = system.decode_file_name(file_details.link_target(path))
    if target.starts_with("/") { place.clear() } else { _ = place.pop() }
    pending.append(parts_of(target).reversed())
    followed += 1
  }

  if place.size < top.size { :outside } else { :folder(copy place[top.size..]) }
}

fn parts_of(path: Str) -> List<Text> {
  path.split('/').filter(name => name != "" and name != ".").map(name => copy name)
}
