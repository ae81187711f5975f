// Why a change wasn't made. session.stet has the words for each.
pub type Refusal =
  | no_such_area
  | too_many_areas
  | area_was_searched
  | outside_too_low
  | outside_too_high
  | searched_today
  | no_hours
  | not_enough_hours
  | last_day
  | no_such_line
  | names_no_team
  | day_too_long(team: Int)
  // Another tab has changed what the leader was shown for one of these actions.
  | outdated_strike_out
  | outdated_correction
  | outdated_new_area
  | outdated_area_edit
  | not_given_up
