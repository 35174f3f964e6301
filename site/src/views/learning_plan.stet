// The season's learning plan: each folder's open weeks, its entries, and who could be added.
import icons { Icon }
import ../choices
import ../dashboard
import ../rules/folder { Folder }
import ../rules/lessons { Course, Entry }
import ../rules/offers { Agenda, Offer, agendas }
import ../rules/season { Week }
import ../undo
import ./clipboard { copy_checklist }
import ./words

action copy_plan() {
  skip if running

  await copy_checklist(words.plan_checklist(dashboard.courses), "plan")
}

pub view LearningPlan() {
  live listed = agendas(dashboard.facts, dashboard.courses)

  <section id="learning-plan" class="panel" aria-label="Learning plan" tabindex="-1">
    <header>
      <hgroup>
        <h2>"Learning plan"</h2>
        <p>
          "Who could learn each folder in time for its open weeks, when nobody who knows it is in."
        </p>
      </hgroup>
      <div class="row">
        <button
          class="small primary"
          data-tip="Adds each folder's first offer, until it has none"
          on.click={choices.fill_plan()}
        >
          "Fill"
        </button>
        <button class="small" disabled={choices.entries.is_empty()} on.click={undo.empty_plan()}>
          "Empty"
        </button>
        <button class="small" disabled={dashboard.courses.is_empty()} on.click={copy_plan()}>
          "Copy plan"
        </button>
      </div>
    </header>
    <Tally listed={@listed}/>
    <ul class="agendas">
      for agenda in @listed { <FolderRow agenda={agenda}/> }
    </ul>
    <p class="note">
      "Planned workload is someone's workload plus 1 for each lesson that they take. The limit is {choices.max_workload}, and older entries come first."
    </p>
  </section>
}

view Tally(listed: [Agenda]) {
  held = dashboard.courses.count(course => course.outcome is :on_hold(_))
  open = listed.count(agenda => not agenda.open.is_empty())

  <p class="tally" role="status">
    "{dashboard.courses.size.with_noun("entry", "entries")}"
    if held > 0 { ", " <b class="warning">"{held} on hold"</b> }
    if open == 0 {
      ". Every folder has a reviewer all season."
    } else {
      ". {open.with_noun("folder has", "folders have")} open weeks."
    }
  </p>
}

// A button goes when it's pressed, and then the row takes the focus.
view FolderRow(agenda: Agenda) {
  <li aria-label="Plan for {agenda.folder.path()}" tabindex="-1">
    <hgroup>
      <h3>{agenda.folder.path()}</h3>
      if agenda.open.is_empty() {
        <p class="open success">"No open week"</p>
      } else {
        <p class="open danger">"Open " <Weeks weeks={agenda.open}/></p>
      }
    </hgroup>
    <div class="choices">
      for course in agenda.courses { <EntryLine course={course}/> }
      if not agenda.offers.is_empty() {
        <ul class="offers" aria-label="Offers">
          for offer in agenda.offers { <OfferCard folder={agenda.folder} offer={offer}/> }
        </ul>
      } else if not agenda.open.is_empty() {
        <p class="no-offer">"Nobody else can cover it in time and within the limit."</p>
      }
    </div>
  </li>
}

// The second half of a double click may land on a button that has only just moved there.
fn set_entry(entry: Entry, is_planned: Bool, click: PointerEvent) {
  if click.click_count <= 1 { choices.set_entry(entry, is_planned) }
}

view EntryLine(course: Course) {
  is_held = course.outcome is :on_hold(_)

  <div class="entry" class.on-hold={is_held}>
    <Icon name={if is_held { icons.circle_pause } else { icons.book_open_check }}/>
    <div>
      if is_held { <span class="badge warning">"On hold"</span> }
      <p>{words.entry(course)}</p>
    </div>
    <button
      class="small ghost"
      aria-label="Remove {course.entry.person} from {course.entry.folder.path()}"
      on.click={set_entry(course.entry, false, event)}
    >
      "Remove"
    </button>
  </div>
}

view OfferCard(folder: Folder, offer: Offer) {
  <li class="offer">
    <b>{offer.person}</b>
    <button
      class="small"
      aria-label="Add {offer.person} to {folder.path()}"
      on.click={set_entry(Entry { person: offer.person, folder }, true, event)}
    >
      "Add"
    </button>
    <p>"Covers " <Weeks weeks={offer.weeks}/></p>
    <small>
      <span>{offer.lessons.with_noun("lesson", "lessons")}","</span>
      " "
      <span>"planned workload {offer.workload}"</span>
    </small>
  </li>
}

// A line never breaks between a month and its day.
view Weeks(weeks: [Week]) {
  for index, week in weeks key index {
    if index > 0 {
      {if index == weeks.size - 1 { " and " } else { ", " }}
    }
    <span>{week.label()}</span>
  }
}
