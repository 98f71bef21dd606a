// Which incidents some answers cover.
import ./model { Answer, AnswerId, CauseId, IncidentId }

// Whether one of these answers for this cause names the incident, at this length or a greater one.
pub spec fn is_covered(
  answers: [(AnswerId, Answer)],
  cause_id: CauseId,
  id: IncidentId,
  minutes: Int,
) -> Bool {
  any (_, answer) in answers {
    answer.cause_id == cause_id
      and any named in answer.comebacks { named.incident_id == id and minutes <= named.minutes }
  }
}

// Answers with an index, since a screen asks about each incident once for each finished fix.
pub type Cover {
  pub readonly answers: List<(AnswerId, Answer)>,
  longest: Map<(CauseId, IncidentId), Int>,
}
  claim every cause_id: CauseId, id: IncidentId, minutes: Int {
    (@longest.get((cause_id, id)) is some(most) and minutes <= most)
      == is_covered(@answers, cause_id, id, minutes)
  }

pub fn Cover.new(take answers: List<(AnswerId, Answer)>) -> Cover {
  claim identical(result.answers, old answers)

  var longest = Map<(CauseId, IncidentId), Int>()
  for (_, answer) in answers {
    for named in answer.comebacks {
      key = (answer.cause_id, named.incident_id)
      longest[key] = max(longest.get(key) else named.minutes, named.minutes)
    }
  }

  Cover { answers, longest }
}

pub fn Cover.has(self, cause_id: CauseId, id: IncidentId, minutes: Int) -> Bool {
  claim result == is_covered(@answers, cause_id, id, minutes)

  @longest.get((cause_id, id)) is some(most) and minutes <= most
}
