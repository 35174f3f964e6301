import icons { Icon }
import widgets/toasts { ToastList }
import widgets/tooltips { Tooltips }
import ./dashboard
import ./undo
import ./views/calendar { CalendarPanel }
import ./views/changes { Changes }
import ./views/gaps { Gaps }
import ./views/learning_plan { LearningPlan }
import ./views/map { FolderMap }
import ./views/pair_grid { PairGrid }
import ./views/reviewer_loads { ReviewerLoads }
import ./views/scoring { ScoringButton }

view Page() {
  <main class="dashboard">
    <header class="masthead">
      <img src="/icon.svg" alt="" width="42" height="42"/>
      <hgroup>
        <h1>"Who Can Review This"</h1>
        <p>"Find where review knowledge is thin, before everyone goes on vacation."</p>
      </hgroup>
      <div class="row">
        <a class="button" href="#learning-plan">
          <Icon name={icons.book_open_check}/>"Plan the learning"
        </a>
        <ScoringButton/>
        <button on.click={undo.invent_team()}>
          <Icon name={icons.dices}/>"Invent another team"
        </button>
      </div>
    </header>
    <div class="band">
      <CalendarPanel/>
      <FolderMap/>
    </div>
    <div class="band lower">
      <Gaps/>
      <div class="details">
        <ReviewerLoads/>
        <PairGrid/>

        // The key takes the list back to its first page when another folder is selected.
        <Changes key={dashboard.selected.path()} folder={dashboard.selected}/>
      </div>
    </div>
    <LearningPlan/>
    <p class="note">
      "The people, the repository and the reviews are all invented. Your choices stay in this browser."
    </p>
    <Tooltips/>
    <ToastList/>
  </main>
}
