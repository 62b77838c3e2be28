// Judges the names that the map and the key are sent to, without opening them. A name that can't
// even be looked at is never refused here, since its save will meet the same trouble and report it.
import file_details
import io
import system { FsError }

// Where an output goes. With no path, it's standard output.
pub data Destination { path: Path? }

// What a name leads to.
type Target =
  | closed        // a descriptor that wasn't open when the command started
  | null_by_link  // /dev/null by way of a link, which no save can write
  | nothing_yet
  | something  // a file, a folder, a pipe or a device, which its save will judge
  | unknown    // The name can't be looked at.

// Fails if the output is known not to open.
pub fn Destination.check(self) {
  match @target() {
    :closed => fail @error(:closed)
    :null_by_link => fail @error(:not_file)
    :nothing_yet => if @path is some(path) { check_new_file(path) }

    // These aren't tried, as opening and closing a named pipe would end it for its reader.
    :something | :unknown => {}
  }
}

// Whether two outputs lead to one file, which needn't exist yet.
pub fn Destination.is_same_place(self, other: Destination) -> Bool {
  if @path is none and other.path is none { return true }

  is_one_file(@name(), other.name()) and not @is_dead_end() and not other.is_dead_end()
}

// Such a name is no place at all, whatever the runtime has put there.
fn Destination.is_dead_end(self) -> Bool { @target() is :closed | :null_by_link }

fn Destination.name(self) -> Path { @path else "/dev/stdout" }

fn Destination.error(self, reason: FsError) -> io.Error {
  io.Error { path: @path?.display() else "standard output", reason }
}

fn Destination.target(self) -> Target {
  target_of(@name()) catch _ { :unknown }
}

fn target_of(path: Path) -> Target {
  // The runtime puts /dev/null in the place of a closed standard stream, read-only for output and
  // error. That's how it's told from `> /dev/null`.
  stream = standard_descriptor(path.display())
  if stream is some(descriptor) and is_read_only(descriptor) { return :closed }

  found = io.stat(path) else return :nothing_yet
  if stream is not none { return :something }

  // The runtime also takes two free descriptors for itself, which aren't any kind of file.
  if found.kind == :unknown { return :closed }

  // A closed standard stream ends up here by any other name.
  is_link = io.stat_no_follow(path)?.kind == :link
  if is_link and io.is_same_file(path, "/dev/null") { :null_by_link } else { :something }
}

// The usual names of standard output and error.
table standard_descriptor(name: Str) -> Path? {
  "/dev/stdout" or "/dev/fd/1" => "/dev/fd/1"
  "/dev/stderr" or "/dev/fd/2" => "/dev/fd/2"
  else                         => none
}

// On Linux, a descriptor's name is a link whose mode says how it was opened.
fn is_read_only(descriptor: Path) -> Bool {
  link = file_details.metadata(descriptor, follow: false) else return false
  link.kind == :link and (link.mode & 0o200) == 0
}

type Abandoned {}

// Only a save can tell whether it could make a file. So this begins one, and then abandons it,
// which leaves nothing behind. It's also what refuses a descriptor that nothing has taken.
fn check_new_file(path: Path) {
  io.save_with(path, _ => fail Abandoned {}) catch e {
    match e {
      Abandoned(_) => {}
      // A save calls a name that's missing from /dev invalid.
      io.Error { reason: :invalid, .. } => fail io.error(path, :missing)
      io.Error { reason, .. } => fail io.error(path, reason)
    }
  }
}

// It's false if either can't be looked at.
fn is_one_file(first: Path, second: Path) -> Bool {
  (io.is_same_file(first, second) or is_same_name(first, second)) catch _ { false }
}

// A save follows a link even if there's nothing at its end.
fn is_same_name(first: Path, second: Path) -> Bool {
  (a, b) = (file_details.resolve_link(first), file_details.resolve_link(second))
  io.is_within(a, b) and io.is_within(b, a)
}
