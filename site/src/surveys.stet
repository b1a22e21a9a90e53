// The surveys, and which stops are in each. They hold no birds, and are saved apart from the stops.
import json { Json }
import ./density { Radius }

pub const usual_radius = 50

pub data Survey { key id: Text, name: Text, radius: Radius }

// `all` is oldest first. `members` goes from a stop's id to its survey's, so no stop is in two.
pub type Surveys { pub readonly all: Map<Text, Survey> = Map(), members: Map<Text, Text> = Map() }
  claim every id, survey in @all { survey.id == id }
  // No stop is hidden in a survey that isn't listed.
  claim every _, id in @members { @all.has(id) }

pub Surveys is Json

pub fn Surveys.new() -> Surveys { Surveys {} }

// The id of the survey that a stop is in.
pub fn Surveys.id_for(self, stop: Str) -> Text? { @members.get(stop) }

pub fn Surveys.survey_of(self, stop: Str) -> Survey? { @all[try @id_for(stop)] }

pub fn Surveys.add(edit self, survey: Survey) {
  claim @all.get(survey.id) == survey and @members == old @members
  claim every id, other in old @all { id == survey.id or @all.get(id) == other }

  @all[survey.id] = survey
}

pub fn Surveys.rename(edit self, id: Str, name: Str) {
  claim @members == old @members and @all.size == old @all.size
  claim every key, survey in old @all {
    @all.get(key) == if key == id { Survey { ..survey, name } } else { survey }
  }

  if edit @all.get(id) is some(survey) { survey.name = name }
}

pub fn Surveys.set_radius(edit self, id: Str, radius: Radius) {
  claim @members == old @members and @all.size == old @all.size
  claim every key, survey in old @all {
    @all.get(key) == if key == id { Survey { ..survey, radius } } else { survey }
  }

  if edit @all.get(id) is some(survey) { survey.radius = radius }
}

pub fn Surveys.remove(edit self, id: Str) {
  claim every key: Text {
    @all.get(key) == if key == id { none } else { (old @all).get(key) }
  }

  // Its stops are then in none, and every other stop stays where it was.
  claim every stop: Text {
    @id_for(stop) == if old @id_for(stop) == id { none } else { old @id_for(stop) }
  }

  @members.retain((_, survey) => survey != id)
  @all.retain((other, _) => other != id)
}

// Puts a stop in a survey, or in none. It stays where it is if that survey has been deleted.
pub fn Surveys.move(edit self, stop: Str, to: Text?) {
  claim @id_for(stop) == if to is some(id) and not @all.has(id) { old @id_for(stop) } else { to }
  claim every other: Text { other == stop or @id_for(other) == old @id_for(other) }
  claim identical(@all, old @all)

  match to {
    some(id) => if @all.has(id) { @members[stop] = id }
    none => _ = @members.swap_remove(stop)
  }
}
