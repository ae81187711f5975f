// Why a change wasn't made. session.stet has the words for each.
pub type Refusal =
  | no_such_area
  | too_many_areas
  | area_was_searched
  | outside_too_low
  | outside_too_high
  | searched_today
  | no_hours
  | not_enough_hours
  | last_day
  | log_has_changed
  | stale_correction
  | names_no_team
  | day_too_long(team: Int)
  | figures_have_changed
  | stale_edit
  | not_given_up
