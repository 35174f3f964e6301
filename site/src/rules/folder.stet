// A folder is the names that lead to it from the top of the repository. Comparing whole names
// keeps "web/app" from seeming to hold "web/apple".
pub data Folder { names: List<Text> }

pub const root = Folder { names: [] }

// Reads a path such as "server/api".
pub fn Folder.new(path: Str) -> Folder {
  var names = List<Text>()
  for name in path.split('/') {
    if not name.is_empty() { names.push(name) }
  }

  Folder { names }
}

// Whether `other` is this folder, or is anywhere below it.
pub fn Folder.holds(self, other: Folder) -> Bool {
  claim result == (@names.size <= other.names.size and other.names[..@names.size] == @names)

  other.names.starts_with(@names)
}

// The root is its own parent.
pub fn Folder.parent(self) -> Folder {
  claim result.holds(self) and result.names.size == max(@names.size - 1, 0)

  Folder { names: @names[..max(@names.size - 1, 0)] }
}

// The folders from the root down to this one, including both.
pub fn Folder.trail(self) -> List<Folder> {
  List.filled_by(@names.size + 1, depth => Folder { names: @names[..depth] })
}

pub fn Folder.path(self) -> Text { @names.join("/") }
