// A calendar of the season, for marking people away and choosing the week to look at.
import ../choices
import ../dashboard
import ../rules/coverage { count_held_by }
import ../rules/reviews { Person }
import ../rules/season { Week }
import ../undo

pub view CalendarPanel() {
  live worst = max(1, dashboard.uncovered_by_week.max() else 0)

  <section class="panel" aria-label="Who's away">
    <header>
      <hgroup>
        <h2>"Who's away"</h2>
        <p>"Pick a week, and tick who's away."</p>
      </hgroup>
      <button
        class="small"
        disabled={choices.calendar.absences.is_empty()}
        on.click={undo.clear_calendar()}
      >
        "Clear all"
      </button>
    </header>
    <table class="calendar">
      <thead>
        <tr>
          <td class="note">"Folders uncovered in each week"</td>
          for index, week in Week.all key index {
            <WeekHeading week={week} uncovered={dashboard.uncovered_by_week[index]} worst={@worst}/>
          }
        </tr>
      </thead>
      <tbody>
        for person in dashboard.history.team { <PersonRow person={person}/> }
      </tbody>
    </table>
    <p class="note">
      "A badge counts the folders with only that person left. Point at a name, or tab to it, to see the folders that they know."
    </p>
  </section>
}

view WeekHeading(week: Week, uncovered: Int, worst: Int) {
  <th scope="col" class.current={week == choices.week}>
    <button
      class="plain week"
      aria-label="Week of {week.label()}"
      aria-pressed={week == choices.week}
      data-tip="{uncovered.with_noun("folder", "folders")} uncovered"
      on.click={choices.show_week(week)}
    >
      <b class.clear={uncovered == 0}>{uncovered}</b>
      <span class="bar" style.height="{28 * uncovered / worst}px"></span>
      <small>{week.month}</small>
      <span>{week.day}</span>
    </button>
  </th>
}

// With Control, Alt or Meta, Tab changes the browser's tab or the window, and the focus stays put.
fn moves_focus(press: KeyEvent) -> Bool {
  press.key == "Tab" and not (press.ctrl or press.alt or press.meta)
}

view PersonRow(person: Person) {
  live held = count_held_by(dashboard.coverages, dashboard.away, person)

  <tr>
    <th scope="row">
      <label
        on.pointerenter={dashboard.point_at(person)}
        on.pointerleave={dashboard.point_at(none)}
      >
        // A click or a tap gives this the focus too, and would leave the map faded, so it listens
        // for the key that brought it here.
        <input
          type="checkbox"
          aria-label="{person} is away"
          checked={dashboard.away.has(person)}
          on.change={choices.mark(person, choices.week, checked)}
          on.keyup={if moves_focus(event) { dashboard.tab_to(person) }}
          on.blur={dashboard.tab_to(none)}
        />
        {person}
        if @held > 0 { <span class="held level-one">{@held}</span> }
      </label>
    </th>

    // The keyboard can do the same with a week's heading and the checkbox, so Tab skips these.
    for week in Week.all {
      is_away = choices.calendar.is_away(person, week)
      <td class.current={week == choices.week}>
        <button
          class="plain slot"
          tabindex="-1"
          aria-label="{person} is away in the week of {week.label()}"
          aria-pressed={is_away}
          on.click={choices.mark(person, week, not is_away)}
        ></button>
      </td>
    }
  </tr>
}
