import ./exercise { Exercise }
import ./rota

test "an older exercise keeps its figures, and today's hours fill the teams in turn" (
  resources: Resources,
  lengths: List<(u8, Bool)>,
) {
  var lines = List<Text>(), today = List<rota.Slot>()
  for at, (length, is_today) in lengths {
    (letter, hours) = (area.Letter.all[at % 2], Int(length) % 9 + 1)
    if is_today and today.size + hours > resources.team_hours() { continue }
    if is_today { today.grow_by(hours, :spent(letter)) }
    day = if is_today { 2 } else { 1 }
    lines.push(json.fill(`{"letter":?,"day":?,"hours":?,"rate":39210561}`, letter.name, day, hours))
  }

  teams = json.fill(`{"teams":?,"daylight":?}`, resources.teams, resources.daylight)
  details = `{"name":"Slope","size":1,"estimate":10,"speed":1,"width":10}`
  text = """
    \{"resources":{teams},"outside":10,"day":2,"searches":[{lines.join(",")}],
    "areas":[\{"letter":"a","details":{details}},\{"letter":"b","details":{details}}]}
    """
  (saved, opened) = (json.decode<ExerciseV1>(text), json.decode<Exercise>(text))
  expect opened.searches.map(search => Search { ..search, by_team: [] }) == saved.searches
  expect opened.searches.all(search => search.by_team.is_empty() == (search.day == 1))
  for team in 0..resources.teams {
    from = min(today.size, team * resources.daylight)
    expect rota.ticks(opened, team) == today[from..min(today.size, from + resources.daylight)]
  }

  // Once it has been saved again, striking out a search moves no other.
  var later = json.decode<Exercise>(json.encode(opened))
  if not later.searches.is_empty() {
    later.strike_search(0)
    expect json.decode<Exercise>(json.encode(later)).searches == opened.searches[1..]
  }
}

// An older save has what's left of an area's fixed hours, and doesn't say which searches used any.
test "an older save's fixed hours aren't counted down again by its searches" {
  exercise = json.decode<Exercise>("""
    \{"resources":\{"teams":6,"daylight":4,"searchers":4},"outside":10,"day":1,
    "areas":[\{"letter":"a","fixed_hours":3,
    "details":\{"name":"Slope","size":1,"estimate":10,"speed":1,"width":10}}],
    "searches":[\{"letter":"a","day":1,"hours":2,"rate":39210561}]}
    """)
  expect exercise.fixed_hours_left(0) == 3
}
