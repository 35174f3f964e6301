// Finds a file by part of its path, and selects its folder.
import text_search
import widgets/combobox { Combobox }
import ../dashboard
import ../rules/reviews { File }
import ./words

// Those whose own name has the text come first. The sort is stable, so each group keeps its order.
fn search(files: [File], text: Str) -> List<File> {
  found = files.filter(file => text_search.contains(file.path(), text))
  found.sorted_by(file => not text_search.contains(file.name, text))
}

pub view FileFinder() {
  var typed = ""
  live matches = search(dashboard.files, @typed.trim())

  fn pick(file: File) {
    dashboard.select(file.folder)
    @typed = ""
  }

  <div class="finder">
    <Combobox
      aria-label="Find a file"
      placeholder="Who can review… (try tax.go)"
      mode={:auto_highlight}
      no_options="No file has that in its path."
      text={@typed}
      options={@matches}
      on.input={@typed = value}
      on.pick={pick(value)}
    >
      view row(file) { <Match file={file}/> }
    </Combobox>
  </div>
}

view Match(file: File) {
  <span class="match">
    {file.path()}
    if dashboard.coverages.first_where(it => it.folder == file.folder) is some(coverage) {
      <small class="muted">{words.verdict(coverage, dashboard.away)}</small>
    }
  </span>
}
