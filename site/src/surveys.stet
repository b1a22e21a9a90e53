// The surveys that the surveyor has made. They hold no birds, and are saved apart from the stops.
import json { Json }
import ./density { Radius }

pub const usual_radius = 50

pub data Survey { key id: Text, name: Text, radius: Radius }

// `all` is oldest first.
pub type Surveys { pub readonly all: Map<Text, Survey> = Map() }
  claim every id, survey in @all { survey.id == id }

pub Surveys is Json

pub fn Surveys.new() -> Surveys { Surveys {} }

pub fn Surveys.add(edit self, survey: Survey) { @all[survey.id] = survey }

pub fn Surveys.rename(edit self, id: Str, name: Str) {
  if edit @all.get(id) is some(survey) { survey.name = name }
}

pub fn Surveys.set_radius(edit self, id: Str, radius: Radius) {
  if edit @all.get(id) is some(survey) { survey.radius = radius }
}

pub fn Surveys.remove(edit self, id: Str) { @all.retain((other, _) => other != id) }
