// Adds up students' scorecards, and puts the students in order.
import fields
import extra/text_order
import ./access
import ./account
import ./results_claims { are_placed, points_on }
import ./scoring { Scorecard }
import ./state { State }

// How a student has done, in one round or over several.
pub data Standing {
  key id: Text,
  name: Text,
  is_me: Bool,
  place: Int = 1,
  points: Int,
  round_count: Int,
  accepted_count: Int,
  unique_count: Int,  // of accepted words that nobody else found
}

pub Standing is fields.Fields

// These students, best first.
pub fn rank(
  db: State,
  caller: access.Caller,
  student_ids: [Text],
  cards: [Scorecard],
) -> List<Standing> {
  claim is_permutation(result.map(row => row.id), student_ids)
  claim every row in result {
    row.points == points_on(cards, row.id) and row.is_me == (row.id == caller.id)
  }

  claim are_placed(result)

  placed(student_ids.map(id => tally(db, caller, id, cards)))
}

fn tally(db: State, caller: access.Caller, id: Str, cards: [Scorecard]) -> Standing {
  claim result.id == id
    and result.is_me == (id == caller.id)
    and result.points == points_on(cards, id)

  theirs = cards.filter(card => card.student_id == id)
  Standing {
    id,
    name: account.name_of(db, id),
    is_me: id == caller.id,
    points: theirs.sum(card => card.total()),
    round_count: theirs.size,
    accepted_count: theirs.sum(card => card.words.count(scored => scored.verdict is :accepted)),
    unique_count: theirs.sum(card => card.words.count(scored => scored.is_unique())),
  }
}

fn placed(rows: [Standing]) -> List<Standing> {
  claim is_permutation(result.map(row => row.id), rows.map(row => row.id))
  claim every row in result {
    any given in rows { identical(row, Standing { ..given, place: row.place }) }
  }

  claim are_placed(result)

  totals = rows.map(row => row.points)
  numbered = rows.map(row => Standing { ..row, place: scoring.place_of(row.points, totals) })
  sorted = numbered.sorted_by(row => (row.place, text_order.sort_key(row.name)))
  prove every points: Int {
    sorted.count(row => row.points > points) == totals.count(total => total > points)
  }

  sorted
}
