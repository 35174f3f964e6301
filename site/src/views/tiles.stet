// The treemap. Its tiles are buttons, so they work by keyboard and their text wraps.
import icons { Icon }
import ../choices
import ../dashboard
import ../rules/coverage { Coverage }
import ../rules/folder { Folder, root }
import ../rules/lessons { ready_learners }
import ../rules/treemap { Tile }
import ./words

// This is style.css's break for a phone, where tiles.css makes the map tall.
const phone_screen = "(max-width: 43.75em)"

pub view Treemap() {
  var is_phone = Window.matches_media(phone_screen)

  // The map is usually drawn wider than this, which stretches the tiles to suit their text.
  live aspect_ratio = if @is_phone { 0.2 } else { 1.5 }
  live layout = treemap.tiles(dashboard.files, root, @aspect_ratio, 1.0)

  task follow_window {
    loop {
      await Window.wait_for(["resize"])
      @is_phone = Window.matches_media(phone_screen)
    }
  }

  <div class="treemap"><Tiles tiles={@layout}/></div>
}

view Tiles(tiles: [Tile]) {
  <div class="tiles">
    for tile in tiles {
      <div
        class="frame"
        class.selected={tile.folder == dashboard.selected}
        style.left="{tile.frame.x}%"
        style.top="{tile.frame.y}%"
        style.width="{tile.frame.width}%"
        style.height="{tile.frame.height}%"
      >
        if dashboard.coverages.first_where(it => it.folder == tile.folder) is some(coverage) {
          <Leaf coverage={coverage}/>
        } else {
          <div class="group">
            <FolderButton class="heading" folder={tile.folder}/>
            <Tiles tiles={tile.children}/>
          </div>
        }
      </div>
    }
  </div>
}

view Leaf(coverage: Coverage) {
  live learner = dashboard.gaps.first_where(gap => gap.folder == coverage.folder)?.learner
  live ready = ready_learners(dashboard.counted, coverage.folder, choices.week)

  <FolderButton
    class="tile level-{coverage.level(dashboard.away).name}"
    class.faded={dashboard.spotlight is some(person) and not coverage.reviewers.has(person)}
    folder={coverage.folder}
    data-tip="{coverage.folder.path()}: {words.verdict(coverage, dashboard.away)}"
  >
    if @learner is some(person) {
      <span class="suggested mark-suggested"><Icon name={icons.graduation_cap}/>{person}</span>
    }
    <span class="reviewers">
      for person in coverage.present(dashboard.away) {
        <span class.mark-ready={@ready.has(person)}>{person}</span>
      }
      for person in coverage.reviewers if dashboard.away.has(person) {
        <s class.mark-ready={@ready.has(person)}>{person}</s>
      }
      if coverage.reviewers.is_empty() { <i>"nobody"</i> }
    </span>
  </FolderButton>
}

view FolderButton(folder: Folder, children: view(), ...button) {
  <button
    class="plain"
    aria-label={folder.path()}
    aria-pressed={folder == dashboard.selected}
    on.click={dashboard.toggle_selected(folder)}
    ...
  >
    <b>{folder.names.last() else ""}</b>
    children()
  </button>
}
