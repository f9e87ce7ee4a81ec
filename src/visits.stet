// What each household has said. Every answer is saved as a visit, so a farm keeps its history.
import calls { Seen }
import json { Json }
import server/backend { Tx, User }
import server/private_rows { Private }
import ../share/answers { Answer, Outcome }
import ./access
import ./account
import ./book { Farm, FarmKey, Visit }
import ./state { State }

pub type Note = book.Note

// A household's answer, as a canvasser saw it before recording another.
pub data CurrentAnswer { road_id: Text, key farm_id: Text, answer: Answer, answer_id: Text }

pub data ShownVisit { key id: Text, outcome: Outcome, note: Text, at: Moment, canvasser: Text }

// The visits are newest first.
pub data History { current: CurrentAnswer, visits: List<ShownVisit> }

// A tab that's open across a deploy still reads the field by its first name.
pub History is Json { current as "standing" }

export query history(user: User, db: State, road_id: Text, farm_id: Text) -> History {
  key: FarmKey = (road_id, farm_id)
  farm = access.farm(db, user, key, :read)
  History { current: current_answer(key, farm), visits: newest_first(db, user, key) }
}

export mutation record(
  user: User,
  edit db: State,
  edit tx: Tx,
  seen: Seen<CurrentAnswer>,
  outcome: Outcome,
  note: Note = "",
) {
  spec seen_key = (seen.value.road_id, seen.value.farm_id)
  spec was = (old db).farms.row(seen_key)

  // A visit is saved exactly when the household's answer is still the one that was seen.
  claim succeeds == (was?.answer == seen.value.answer and was?.answer_id == seen.value.answer_id)
  claim if succeeds {
    db.farms.row(seen_key)?.answer == (outcome.answer() else seen.value.answer)
  }

  // A visit that's accepted is kept, with its note, even if nobody was home.
  claim if succeeds {
    any id: Text {
      (old db).visits.row((seen_key.0, seen_key.1, id)) is none
        and db.visits.row((seen_key.0, seen_key.1, id))
          == Private(tx.user_id, Visit { outcome, note, at: tx.now })
    }
  }

  // No other household's answer is touched.
  claim db.farms.differs_only_at(old db.farms, seen_key)

  key: FarmKey = (seen.value.road_id, seen.value.farm_id)
  farm = access.farm(db, user, key, :record_answer)
  seen.check_unchanged(
    current_answer(key, farm),
    message: "Someone else has just recorded an answer for this household. Check it, and save yours again if it's newer.",
  )
  save(edit db, edit tx, key, outcome, note)
}

fn save(edit db: State, edit tx: Tx, key: FarmKey, outcome: Outcome, note: Note) {
  id = tx.new_id()
  db.visits.insert((key.0, key.1, id), Private(tx.user_id, Visit { outcome, note, at: tx.now }))

  // Hearing the same answer again isn't a change, so it mustn't get in the way of an approval.
  farm = db.farms.get(key) else panic("the caller has found the farm")
  if outcome.answer() is some(answer) and answer != farm.answer {
    db.farms.put(key, Farm { ..farm, answer, answer_id: id })
  }
}

pub fn newest_first(db: State, user: User, key: FarmKey) -> List<ShownVisit> {
  access.visits(db, user, key).map(((id, canvasser_id, visit)) => ShownVisit {
    id,
    outcome: visit.outcome,
    note: visit.note,
    at: visit.at,
    canvasser: account.name_of(db, canvasser_id),
  })
}

fn current_answer(key: FarmKey, farm: Farm) -> CurrentAnswer {
  CurrentAnswer { road_id: key.0, farm_id: key.1, answer: farm.answer, answer_id: farm.answer_id }
}
