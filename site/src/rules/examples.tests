// Helpers for writing small histories by hand.
import ./folder { Folder }
import ./reviews { Change, File }

// `approvers` and `paths` are separated by spaces.
pub fn change(author: Str, approvers: Str, paths: Str, days_ago: Size = 0) -> Change {
  files = words(paths).map(path => file_at(path))
  Change { number: 1, title: "A change", author, approvers: words(approvers), days_ago, files }
}

pub fn words(text: Str) -> List<Text> {
  var found = List<Text>()
  for word in text.words() { found.push(word) }
  found
}

fn file_at(path: Str) -> File {
  (folder, name) = path.cut_last('/')
  File { folder: Folder(folder), name: name else panic("a file needs a folder") }
}
