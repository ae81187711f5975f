// The bar that stays at the top of the window, so that the outside chance is never out of sight.
import ../session

pub view TopBar() {
  <header class="top-bar">
    <div class="contents">
      <div class="title">
        <img src="/icon.svg" alt="" width="32" height="32"/>
        <h1>"Where search hours help most"</h1>
      </div>
      <dl>
        <div>
          <dt>"Hours left, day {session.exercise.day}"</dt>
          <dd id="hours-left">
            "{session.plan.available}"
            <small>" of {session.exercise.resources.team_hours()}"</small>
          </dd>
        </div>
        <div>
          <dt>"Chance of a find"</dt>
          <dd id="find">{session.plan.find().percent()}</dd>
        </div>
        <div class="outside">
          <dt>"Outside every area"</dt>
          <dd id="outside">{session.plan.outside.percent()}</dd>
        </div>
      </dl>
    </div>
  </header>
}
