// The exercise that's open, which is saved in the browser, and the ways to change it.
import browser
import json
import storage
import extra/undo
import widgets/toasts
import ./rules/area { Estimate, Identity }
import ./rules/area_saving { Saving }
import ./rules/chance { Chance }
import ./rules/changes { Change }
import ./rules/detection { Hours }
import ./rules/example
import ./rules/exercise { Exercise }
import ./rules/forecast { Forecast }
import ./rules/picked_line { PickedLine }
import ./rules/plan { Plan }
import ./rules/refusal { Refusal }
import ./rules/replacing { Replacement }
import ./rules/resources { Resources }

const storage_key = "exercise"

var history = undo.History<Exercise>.new()

// Undo would erase what another tab has done, so its changes clear the history.
live store = storage.slot(storage_key, example.lost_walker(), on.outside_change: @history.clear())

pub live exercise = @store.value
pub live is_unreadable = @store.is_unreadable
pub live plan = Plan(@exercise)
pub live unfixed_plan = if @exercise.has_fixed_hours() { Plan.unfixed(@exercise) } else { @plan }
pub live can_undo = @history.can_undo()
pub live can_redo = @history.can_redo()

pub table explain(refusal: Refusal) -> Str {
  :no_such_area        => "That area has been removed or renamed."
  :too_many_areas      => "There's no room for another area."
  :area_was_searched   => "This area has been searched, so it can't be removed."
  :outside_too_low     => "The outside has to keep a first estimate of at least 1."
  :outside_too_high    => "The outside's first estimate would pass 100, so nothing was returned."
  :searched_today      => "This area has been searched today, so its walk can't be changed."
  :no_hours            => "A search takes at least an hour."
  :not_enough_hours    => "That would give a team more hours than it has today."
  :last_day            => "An exercise can't go on any longer."
  :no_such_line        => "That search is no longer in the log."
  :names_no_team       => "That search names no team, so it can only be struck out."
  :day_too_long(_)     => "A team's searches and walks wouldn't fit in its day."
  :outdated_strike_out => "Another tab has changed the exercise, so nothing was struck out."
  :outdated_correction => "Another tab has changed the exercise, so nothing was corrected."
  :outdated_new_area   => "Another tab has changed the figures, so the area wasn't added."
  :outdated_area_edit  => "Another tab has changed the figures, so the area wasn't saved."
  :not_given_up        => "Another tab has changed the exercise, so nothing was replaced."
}

// The controls only offer what's allowed, but another tab may have changed the exercise since. So
// `changes_for` is given the exercise as it's saved, and looks there for what the leader meant.
// That's why an area is named by an Identity, and never by its letter alone.
fn make(changes_for: pure fn(Exercise) -> List<Change> fails Refusal) -> ignorable Bool {
  save(it => {
    for change in changes_for(it) { changes.apply(edit it, change) }
  })
}

// Returns false, and says why, if it's refused.
fn save(make_change: pure fn(edit Exercise) fails Refusal) -> Bool {
  before = @store.change(it => {
    found = copy it
    make_change(edit it)
    found
  }) catch refusal {
    toasts.show(explain(refusal), kind: :error)
    return false
  }

  if @exercise != before { @history.record(before) }
  true
}

// Looks for a change that another tab has saved and this one hasn't heard of.
pub fn catch_up() { @store.read_again() }

pub fn undo_change() {
  catch_up()
  var earlier = copy @exercise
  if @history.undo(edit earlier) { @store.set(earlier) }
}

pub fn redo_change() {
  catch_up()
  var later = copy @exercise
  if @history.redo(edit later) { @store.set(later) }
}

// Returns false if it's refused.
pub fn replace_whole(replacement: Replacement, given_up: Exercise?) -> Bool {
  save(it => replacing.replace_whole(edit it, replacement, given_up))
}

pub fn save_to_file() {
  Files.download(File([json.encode(@exercise)], "search-exercise.json"))
}

// If another tab has just saved over the text, the slot has put it under a second key.
pub fn download_unreadable() {
  catch_up()
  if Storage.get(:local, if @is_unreadable { storage_key } else { "{storage_key}.unread" })
      is some(text) {
    Files.download(File([text], "unreadable-exercise.json"))
  }
}

pub fn set_resources(resources: Resources) { make(_ => [:set_resources(resources)]) }

// Returns false if it's refused.
pub fn save_area(saving: Saving, outside_before: Chance, shown: Forecast) -> Bool {
  make(it => [area_saving.change_as_shown(it, saving, outside_before, shown)])
}

pub fn remove_area(which: Identity) { make(it => [:remove_area(it.letter_of(which))]) }

pub fn return_area(which: Identity) { make(it => [:return_area(it.letter_of(which))]) }

// An estimate for an area that has gone is dropped.
pub fn set_estimates(estimates: [(Identity, Estimate)], outside: Estimate?) {
  make(it => {
    var wanted = List<Change>()
    for (which, estimate) in estimates {
      if it.has_area(which) { wanted.push(:set_estimate(which.letter, estimate)) }
    }

    if outside is some(estimate) { wanted.push(:set_outside(estimate)) }
    wanted
  })
}

pub fn fix_hours(which: Identity, hours: Hours) {
  make(it => [:fix_hours(it.letter_of(which), hours)])
}

pub fn release_hours() { make(_ => [:release_hours]) }

pub fn mark_searched(which: Identity, by_team: [Hours]) {
  make(it => [:mark_searched(it.letter_of(which), by_team)])
}

pub fn strike_search(line: PickedLine) { make(it => [line.striking(it)]) }

pub fn correct_search(which: Identity, line: PickedLine, by_team: [Hours]) {
  make(it => {
    if not it.has_area(which) { fail Refusal.no_such_area }
    [line.correcting(it, by_team)]
  })
}

pub fn start_next_day() { make(_ => [:start_next_day]) }
