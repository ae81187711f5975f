// The top of the page, which says what it's for and where the walker may be.
import icons { Icon }
import ../session
import ./dialogs
import ./panorama { Panorama }

pub view Hero() {
  total = session.exercise.estimate_total()

  <section class="hero">
    <div class="contents">
      <div class="intro">
        // On a phone, the top bar has no room for the title.
        <div class="title" aria-hidden="true">"Where search hours help most"</div>
        <h2>"A walker is missing."</h2>
        <p>
          "Each peak is how likely they are to be there. "
          if not session.exercise.searches.is_empty() {
            "A dotted outline is where a peak stood before anyone had searched."
          } else if session.exercise.has_walks() {
            "The plan below weighs what each area's searching adds against the walk to get there."
          } else {
            "The plan below spends every team hour where it adds the most chance of a find."
          }
        </p>
        <button class="small" on.click={dialogs.open(:estimates)}>
          <Icon name={icons.sliders_horizontal}/>
          "First estimates"
        </button>
        if total != 100 and not session.exercise.areas.is_empty() {
          <small class="scaled">"They add up to {total}, and are scaled to 100."</small>
        }
      </div>
      <Panorama/>
    </div>
  </section>
}
