// Which incidents some answers cover.
import ./model { Answer, AnswerId, CauseId, Comeback, IncidentId }

// Whether one of these answers for this cause names the incident, at this length or a greater one.
pub spec fn is_covered(
  answers: [(AnswerId, Answer)],
  cause_id: CauseId,
  id: IncidentId,
  minutes: Int,
) -> Bool {
  any (_, answer) in answers {
    answer.cause_id == cause_id and names(answer.comebacks, id, minutes)
  }
}

spec fn names(comebacks: [Comeback], id: IncidentId, minutes: Int) -> Bool {
  any named in comebacks { named.incident_id == id and minutes <= named.minutes }
}

// The greatest length at which each incident is named, for each cause.
type Lengths = Map<(CauseId, IncidentId), Int>

fn reaches(longest: Lengths, cause_id: CauseId, id: IncidentId, minutes: Int) -> Bool {
  longest.get((cause_id, id)) is some(most) and minutes <= most
}

// Answers with an index, since a screen asks about each incident once for each finished fix.
pub type Cover { pub readonly answers: List<(AnswerId, Answer)>, longest: Lengths }
  claim every cause_id: CauseId, id: IncidentId, minutes: Int {
    reaches(@longest, cause_id, id, minutes) == is_covered(@answers, cause_id, id, minutes)
  }

pub fn Cover.new(take answers: List<(AnswerId, Answer)>) -> Cover {
  claim identical(result.answers, old answers)

  var longest: Lengths = Map()
  for at, (_, answer) in answers {
    // The index covers just what the answers so far do.
    invariant every cause_id: CauseId, id: IncidentId, minutes: Int {
      reaches(longest, cause_id, id, minutes) == is_covered(answers[..at], cause_id, id, minutes)
    }

    for done, named in answer.comebacks {
      invariant every cause_id: CauseId, id: IncidentId, minutes: Int {
        reaches(longest, cause_id, id, minutes)
          == (is_covered(answers[..at], cause_id, id, minutes)
            or (answer.cause_id == cause_id and names(answer.comebacks[..done], id, minutes)))
      }

      key = (answer.cause_id, named.incident_id)
      longest[key] = max(longest.get(key) else named.minutes, named.minutes)
    }
  }

  Cover { answers, longest }
}

pub fn Cover.has(self, cause_id: CauseId, id: IncidentId, minutes: Int) -> Bool {
  claim result == is_covered(@answers, cause_id, id, minutes)

  reaches(@longest, cause_id, id, minutes)
}

// Nobody is taken to have answered for downtime that they weren't shown: however many answers there
// are, an outage that's longer than each of them knew is still uncovered.
pub proof fn never_covers_the_unseen(
  answers: List<(AnswerId, Answer)>,
  cause_id: CauseId,
  id: IncidentId,
  minutes: Int,
) {
  spec is_news = every (_, answer) in answers {
    every named in answer.comebacks { named.incident_id != id or named.minutes < minutes }
  }

  claim if is_news { not Cover(answers).has(cause_id, id, minutes) }
}
