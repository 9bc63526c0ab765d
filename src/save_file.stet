// The file that --save names, and the care that's taken never to replace one that isn't a route.
//
// It's checked before the search, so that she doesn't wait only to be refused, and again just
// before it's replaced, since it may have changed in between.
import io
import ./route_file

// What saving would destroy.
pub type WouldReplace = the_map | not_a_route | unreadable(io.Error)

// `map` says which file the map was read from, where that can be told.
pub type SaveFile { path: Path, map: io.Stat? }

// Reads the map, from standard input if it has no path, and notes which file it's in.
pub fn read_map(map_path: Path?, path: Path) -> (List<u8>, SaveFile) {
  if map_path is some(named) {
    return (io.reader(named).read_all(), SaveFile { path, map: io.stat(named) })
  }

  redirected = io.open_stdin() else return (io.read_stdin(), SaveFile { path, map: none })
  (redirected.read_all(), SaveFile { path, map: redirected.stat() })
}

pub fn SaveFile.refuse_the_map(self) {
  if is_map(@stat_before_search(), @map) { fail WouldReplace.the_map }
}

pub fn SaveFile.refuse_any_but_a_route(self) {
  if reason_to_keep(@path, @stat_before_search()) is some(reason) { fail reason }
}

// A file that can't be looked up isn't refused before the search. It can't be written either, so
// `replace` fails on it later, and she still gets her report.
fn SaveFile.stat_before_search(self) -> io.Stat? {
  io.stat(@path) catch _ { none }
}

pub fn SaveFile.replace(self, text: Str) {
  found = io.stat(@path)
  if is_map(found, @map) or reason_to_keep(@path, found) is not none {
    fail io.error(@path, :changed)
  }

  io.save(@path, text)
}

fn is_map(found: io.Stat?, map: io.Stat?) -> Bool {
  found is some(file) and map is some(map_file) and file.is_same_file(map_file)
}

// An ordinary file is kept unless it's known to be a route. It may be a large one that was named by
// mistake, so it's only read as far as the first line that no route could have.
fn reason_to_keep(path: Path, found: io.Stat?) -> WouldReplace? {
  if found?.kind != :file { return none }
  io.open(path).each_line(line => {
    if not route_file.is_route_line(line) { fail WouldReplace.not_a_route }
  }) catch e {
    return match e {
      WouldReplace(reason) => reason
      io.Error(error) => :unreadable(error)
    }
  }

  none
}
