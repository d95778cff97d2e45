// A slow and plain file system to compare the real one with. It keeps one table of whole paths,
// and shares no code with the package, apart from the names of the reasons for a refusal.
import faketree { Reason, Stat }

pub type Shape = folder | file(Int) | link(Text)

// `has_changed` says that a folder has gained, lost or replaced an entry since names were saved.
pub data Entry { shape: Shape, is_read_only: Bool = false, has_changed: Bool = false }
pub data Opened { file: Int, can_write: Bool, path: Text, links: Set<Text> }

pub data Model {
  entries: Map<Text, Entry> = Map.of_pairs([("/", Entry { shape: :folder })]),
  // The bytes of every file that there has ever been, by its number.
  files: List<List<u8>> = [],
  // The entries as they were when names were last saved.
  saved_entries: Map<Text, Entry> = Map(),
  // Each file's saved bytes, and the smallest size that it has had since they were saved.
  saved_files: List<(List<u8>, Int)> = [],
  // The real path that each file last lost.
  lost_paths: Map<Int, Text> = Map(),
  // Every handle that there has ever been, or none once it's closed.
  handles: List<Opened?> = [],
  trail: Trail = Trail {},
  // Whether a path may go down through a name that's missing.
  imagines_folders: Bool = false,
}

// The real paths of the links that the latest call went through, and of what it changed.
// `first_missing` is the first name on its way that wasn't there.
pub data Trail { links: Set<Text> = Set(), touched: Set<Text> = Set(), first_missing: Text? = none }

pub fn is_under(path: Str, top: Str) -> Bool { top == "/" or "{path}/".starts_with("{top}/") }

fn parent(path: Str) -> Text {
  (before, _) = path.cut_last('/')
  if before.is_empty() { "/" } else { before }
}

fn check_lengths(path: Str) {
  if path.split('/').any(name => name.size > 255) { fail Reason.name_too_long }
}

// Returns the real path that a path leads to. Only its last name may be missing.
fn Model.resolve(
  edit self,
  path: Str,
  follows_last: Bool,
  from: Str = "/",
  depth: Int = 0,
) -> Text {
  // Links can only nest deeper than there are entries by going round.
  if depth > @entries.size { fail Reason.link_loop }
  var at: Text = if path.starts_with("/") { "/" } else { from }
  names = path.split('/').filter(name => not name.is_empty())
  for index, name in names {
    is_imagined = @imagines_folders and not @entries.has(at) and name != ".."
    if not is_imagined and @shape_at(at) != :folder { fail Reason.not_folder }
    folder = copy at
    at = if name == "." {
      at
    } else if name == ".." {
      parent(at)
    } else {
      "{at.trim_suffix("/")}/{name}"
    }

    if not @entries.has(at) and @trail.first_missing is none { @trail.first_missing = at }
    if @entries.get(at)?.shape is some(:link(target)) and (follows_last or index < names.size - 1) {
      @trail.links.add(at)
      at = @resolve(target, true, folder, depth + 1)
    }
  }

  at
}

// Like `resolve`, but any number of names at the end may be missing, if none of them is "..".
pub fn Model.destination(self, path: Str, follows_last: Bool) -> Text {
  var lenient = Model { ..self, imagines_folders: true }
  lenient.resolve(path, follows_last)
}

// Like `destination`, but a path that goes back up from a missing name lands at the first of them.
pub fn Model.landing(self, path: Str, follows_last: Bool) -> Text {
  var lenient = Model { ..self, imagines_folders: true, trail: Trail {} }
  lenient.resolve(path, follows_last) catch :missing {
    lenient.trail.first_missing else panic("a name was missing")
  }
}

// Returns the real path of a path's last name, which can't be dots.
fn Model.name_of(edit self, path: Str, reason_for_dots: Reason) -> Text {
  real_path = @resolve(path, false)
  if path.ends_with(".") { fail reason_for_dots }
  real_path
}

fn Model.shape_at(self, real_path: Str) -> Shape {
  @entries.get(real_path)?.shape else fail Reason.missing
}

pub fn Model.path_of(self, file: Int) -> Text? {
  @entries.keys().first_where(path => @entries[path].shape == :file(file))
}

// Returns where a handle's file was, if the handle is open and the file is deleted.
pub fn Model.deleted_at(self, handle: Int) -> Text? {
  file = (try @handles[handle]).file
  if @path_of(file) is none { @lost_paths[file] } else { none }
}

// Returns the model without any file or link that's at or above a real path.
pub fn Model.cleared_for(self, real_path: Str) -> Model {
  var cleared = copy self
  cleared.entries.retain((path, entry) => entry.shape == :folder or not is_under(real_path, path))
  cleared
}

pub fn Model.used_space(self) -> Int {
  var total = 0
  for file, bytes in @files {
    is_open = @handles.any(handle => handle?.file == file)
    if is_open or @path_of(file) is not none { total += bytes.size }
  }

  total
}

fn Model.check_name_may_change(self, real_path: Str) {
  if @entries[parent(real_path)].is_read_only or @entries.get(real_path)?.is_read_only == true {
    fail Reason.read_only
  }
}

// Adds an entry at a real path, or with none, takes one away.
fn Model.set(edit self, real_path: Str, take entry: Entry?) {
  if @entries.has(real_path) and entry is not none { fail Reason.exists }
  check_lengths(real_path)
  @check_name_may_change(real_path)
  if @entries.get(real_path)?.shape is some(:file(file)) { @lost_paths[file] = real_path }
  if entry is some(new) { @entries[real_path] = new } else { @entries.swap_remove(real_path) }
  @entries[parent(real_path)].has_changed = true
  @trail.touched.add(real_path)
}

fn Model.set_bytes(edit self, file: Int, take bytes: List<u8>) {
  @saved_files[file].1 = min(@saved_files[file].1, bytes.size)
  @files[file] = bytes
  if @path_of(file) is some(real_path) { @trail.touched.add(real_path) }
}

// The operations below may stop halfway, so they're tried on a copy.

pub fn Model.real_path(edit self, path: Str, follows_last: Bool = true) -> Text {
  real_path = @resolve(path, follows_last)
  _ = @shape_at(real_path)
  real_path
}

pub fn Model.read(edit self, path: Str) -> List<u8> {
  :file(file) = @shape_at(@real_path(path)) else fail Reason.is_folder
  @files[file]
}

pub fn Model.read_link(edit self, path: Str) -> Text {
  :link(target) = @shape_at(@real_path(path, false)) else fail Reason.not_link
  target
}

pub fn Model.list(edit self, path: Str) -> List<Text> {
  folder = @real_path(path)
  if @shape_at(folder) != :folder { fail Reason.not_folder }
  inside = @entries.keys().filter(other => other != "/" and parent(other) == folder)
  inside.map(other => "{other.trim_prefix(folder).trim_prefix("/")}").sorted()
}

pub fn Model.stat(edit self, path: Str, follows_last: Bool) -> Stat? {
  entry = @entries[@real_path(path, follows_last) catch :missing { return none }]
  match entry.shape {
    :folder => Stat { kind: :folder, size: 0, is_read_only: entry.is_read_only }
    :file(file) => Stat { kind: :file, size: @files[file].size, is_read_only: entry.is_read_only }
    :link(_) => Stat { kind: :link, size: 0, is_read_only: entry.is_read_only }
  }
}

pub fn Model.make(edit self, path: Str, take shape: Shape) {
  @set(@name_of(path, :exists), Entry { shape })
}

pub fn Model.make_folders(edit self, path: Str) {
  names = path.split('/').list()
  for index in 0..names.size {
    prefix = "/{names[..index + 1].join("/")}"
    if not @entries.has(@resolve(prefix, false)) {
      if names[index..].has("..") { fail Reason.missing }
      check_lengths(names[index..].join("/"))
      @make(prefix, :folder)
    }

    // If the name leads nowhere by now, it's a dangling link's.
    _ = @real_path(prefix) catch :missing { fail Reason.exists }
  }

  if @shape_at(@real_path(path)) != :folder { fail Reason.exists }
}

// Returns the number of the file to write to.
pub fn Model.writable(edit self, path: Str, may_create: Bool) -> Int {
  real_path = @resolve(path, true)
  if may_create and not @entries.has(real_path) {
    @set(real_path, Entry { shape: :file(@files.size) })
    @files.push([])
    @saved_files.push(([], 0))
  }

  :file(file) = @shape_at(real_path) else fail Reason.is_folder
  if @entries[real_path].is_read_only { fail Reason.read_only }
  file
}

pub fn Model.write(edit self, path: Str, bytes: [u8]) {
  file = @writable(path, true)
  @set_bytes(file, [])
  @set_bytes(file, copy bytes)
}

pub fn Model.copy_file(edit self, from: Str, to: Str) {
  bytes = @read(from)
  source = @real_path(from)

  // Only the links of `to` are reported.
  @trail = Trail {}
  target = @resolve(to, true)
  if @entries.get(target)?.shape == :folder { fail Reason.is_folder }
  if target == source { fail Reason.invalid }
  if @entries.has(target) { @set(target, none) }
  @write(target, bytes)
}

pub fn Model.can_read(self, path: Str) -> Bool {
  var scratch = copy self
  _ = scratch.read(path) catch _ { return false }
  true
}

pub fn Model.remove(edit self, path: Str, wants_folder: Bool) {
  real_path = @name_of(path, if wants_folder { :invalid } else { :is_folder })
  if (@shape_at(real_path) == :folder) != wants_folder {
    fail if wants_folder { Reason.not_folder } else { Reason.is_folder }
  }

  if @entries.count((other, _) => is_under(other, real_path)) > 1 { fail Reason.not_empty }
  @set(real_path, none)
}

pub fn Model.remove_tree(edit self, path: Str) {
  top = @name_of(path, :invalid)
  _ = @shape_at(top)
  for real_path in @entries.keys().sorted().reversed() {
    if is_under(real_path, top) { @set(real_path, none) }
  }
}

pub fn Model.rename(edit self, from: Str, to: Str) {
  source = @resolve(from, false)
  target = @resolve(to, false)
  if from.ends_with(".") or to.ends_with(".") { fail Reason.invalid }
  shape = copy @shape_at(source)
  if source == target { return }
  if is_under(target, source) { fail Reason.invalid }
  check_lengths(target)
  @check_name_may_change(source)
  @check_name_may_change(target)
  if @entries.has(target) { @remove(target, shape == :folder) }
  moved = copy @entries[source]
  @set(source, none)
  @set(target, moved)
  for real_path in @entries.keys() {
    rest = real_path.strip_prefix("{source}/") else continue
    @entries["{target}/{rest}"] = @entries.swap_remove(real_path) else panic("it was listed")
  }
}

pub fn Model.open_to_read(edit self, path: Str) {
  :file(file) = @shape_at(@real_path(path)) else fail Reason.is_folder
  @handles.push(Opened { file, can_write: false, path, links: @trail.links })
}

pub fn Model.open_to_write(edit self, path: Str, may_create: Bool, must_create: Bool = false) {
  if must_create and @entries.has(@resolve(path, false)) { fail Reason.exists }
  file = @writable(path, may_create)
  @handles.push(Opened { file, can_write: true, path, links: @trail.links })
}

pub fn Model.file_of(edit self, handle: Int, to_write: Bool) -> Int {
  opened = @handles[handle] else fail Reason.closed
  if to_write and not opened.can_write { fail Reason.not_writable }
  @trail.links = opened.links
  opened.file
}

pub fn Model.write_at(edit self, handle: Int, at: Int, bytes: [u8]) {
  file = @file_of(handle, true)
  for index, byte in bytes {
    var changed = copy @files[file]
    while changed.size <= at + index { changed.push(0) }
    changed[at + index] = byte
    @set_bytes(file, changed)
  }
}

pub fn Model.resize(edit self, handle: Int, size: Size) {
  file = @file_of(handle, true)
  @set_bytes(file, List.filled_by(size, at => @files[file].get(at) else 0))
}

pub fn Model.save_bytes(edit self, file: Int) {
  @saved_files[file] = (@files[file], @files[file].size)
}

fn Model.save_names(edit self) {
  for _, edit entry in @entries { entry.has_changed = false }
  @saved_entries = @entries
}

pub fn Model.save_all(edit self) {
  @save_names()
  for file in 0..@files.size { @save_bytes(file) }
}

pub fn Model.sync(edit self, path: Str) {
  entry = copy @entries[@real_path(path)]
  if entry.shape is :file(file) { @save_bytes(file) }
  if entry.has_changed { @save_names() }
}

fn Model.torn(self, file: Int) -> List<u8> {
  (saved, smallest) = @saved_files[file]
  latest = @files[file]
  var bytes = copy saved[..smallest]
  offsets =
    List.filled_by(latest.size, at => at).filter(at => at >= bytes.size or bytes[at] != latest[at])
  for at in offsets[..offsets.size / 2] {
    if at < bytes.size { bytes[at] = latest[at] } else { bytes.push(latest[at]) }
  }

  bytes
}

// Returns the six outcomes of a power cut, in order.
pub fn Model.survivors(self) -> List<Model> {
  var outcomes = List<Model>()
  for entries in [@saved_entries, @entries] {
    outcomes.push(Model { entries, files: @saved_files.map(saved => saved.0) })
    outcomes.push(Model { entries, files: List.filled_by(@files.size, file => @torn(file)) })
    outcomes.push(Model { entries, files: @files })
  }

  outcomes
}
