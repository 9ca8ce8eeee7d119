// Setting a round, changing it while it's open, and closing it.
import calls { Edit }
import server/backend { Tx, User }
import server/jobs
import server/saved_state
import ../share/typing
import ./access
import ./facts
import ./state { database, Round, Setup, State }

pub type Stage = state.Stage

// What the teacher fills in.
pub data RoundForm {
  ending: Text,
  theme: state.Theme,
  word_limit: state.WordLimit = 10,
  closes_at: Moment? = none,
}

pub data RoundInfo {
  key id: Text,
  class_id: Text,
  class_name: Text,
  setup: RoundForm,
  opened_at: Moment,
  stage: Stage,
  is_taught_by_me: Bool,
  list_count: Int,
  own_word_count: Int,
}

fn describe(db: State, caller: access.Caller, id: Str) -> RoundInfo {
  round = access.round(db, caller, id)
  class = access.class(db, caller, round.class_id)
  RoundInfo {
    id,
    class_id: round.class_id,
    class_name: class.name,
    setup: form_of(round.setup),
    opened_at: round.opened_at,
    stage: round.stage,
    is_taught_by_me: caller.teaches(class),
    list_count: db.lists.count_under(id),
    own_word_count: access.own_words(db, caller, id).size,
  }
}

export query get(user: User, db: State, id: Text) -> RoundInfo {
  claim succeeds == facts.may_see_round(db, user, id)

  describe(db, access.reader(user), id)
}

// Newest first.
export query in_class(user: User, db: State, class_id: Text) -> List<RoundInfo> {
  claim succeeds == facts.is_in_class(db, user, class_id)
  claim if succeeds {
    every round in result { round.class_id == class_id }
  }

  caller = access.reader(user)
  _ = access.class(db, caller, class_id)
  describe_all(db, caller, db.round_ids(class_id).reversed())
}

// From each of the caller's classes, the rounds that are under way and the last that was scored.
export query current(user: User, db: State) -> List<RoundInfo> {
  claim succeeds and every round in result { facts.may_see_round(db, user, round.id) }

  caller = access.reader(user)
  describe_all(db, caller, current_ids(db, caller))
}

fn current_ids(db: State, caller: access.Caller) -> List<Text> {
  claim every id in result { access.round(db, caller, id) succeeds }

  var ids = List<Text>()
  for class_id in access.class_ids(db, caller) {
    invariant every id in ids { access.round(db, caller, id) succeeds }

    all_ids = db.round_ids(class_id)
    last_scored = all_ids.filter(id => db.is_scored(id)).max_by(id => scoring_order(db, id))
    ids.extend(all_ids.filter(id => not db.is_scored(id) or id == last_scored))
  }

  ids.sorted().reversed()
}

// Rounds with the same time, or with none, go in the order that they were set.
fn scoring_order(db: State, id: Str) -> (Moment, Text) {
  (db.rounds.get(id)?.scored_at else Moment.epoch(), id)
}

fn describe_all(db: State, caller: access.Caller, ids: [Text]) -> List<RoundInfo> {
  proved require every id in ids { access.round(db, caller, id) succeeds }

  ids.map(id => describe(db, caller, id) catch _ { panic("the caller may see each of these") })
}

// Returns the round's id.
export mutation start(edit db: State, edit tx: Tx, class_id: Text, form: RoundForm) -> Text {
  _ = access.taught_class(db, access.writer(tx), class_id)
  id = tx.new_id()
  db.rounds.insert(id, Round { class_id, setup: read_form(form, tx.now), opened_at: tx.now })
  id
}

export mutation change(edit db: State, edit tx: Tx, id: Text, form: Edit<RoundForm>) -> RoundForm {
  round = access.taught_round(db, access.writer(tx), id)
  if not round.is_open_at(tx.now) {
    fail calls.invalid("This round has closed, so it can't be changed.")
  }

  setup = read_form(form.over(form_of(round.setup)), tx.now)
  if not has_same_terms(round.setup, form_of(setup)) and db.lists.count_under(id) > 0 {
    fail calls.invalid(
      "Someone has started a list, so the ending, the theme and the number of words are fixed."
    )
  }

  db.rounds.put(id, Round { ..round, setup })
  form_of(setup)
}

export mutation delete(edit db: State, edit tx: Tx, id: Text) {
  round = access.taught_round(db, access.writer(tx), id)
  if not round.is_open_at(tx.now) {
    fail calls.invalid("This round has closed, so it can't be deleted.")
  }

  if db.lists.count_under(id) > 0 {
    fail calls.invalid("Someone has started a list, so this round can only be closed.")
  }

  db.rounds.remove(id)
}

// Closing a round that has closed already changes nothing.
export mutation close(edit db: State, edit tx: Tx, id: Text) {
  round = access.taught_round(db, access.writer(tx), id)
  if round.stage is :open { close_round(edit db, id, round, tx.now) }
}

// Closes each round at its closing time, or at the next start if the server is down then.
pub fn close_when_due() {
  jobs.when_due(database, db => db.rounds.times(it => it.closing), close_if_due)
}

fn close_if_due(edit db: State, edit tx: saved_state.Tx, id: Str) {
  round = db.rounds.get(id) else return
  if round.stage is :open and not round.is_open_at(tx.now) {
    close_round(edit db, id, round, tx.now)
  }
}

fn close_round(edit db: State, id: Str, round: Round, now: Moment) {
  has_words_to_rule_on = db.lists.count_under(id) > 0
  if has_words_to_rule_on {
    db.rounds.put(id, Round { ..round, stage: :closed })
  } else {
    db.rounds.put(id, Round { ..round, stage: :scored, scored_at: now })
  }
}

// A round's terms, which its words are judged by, are all of its setup but the closing time.
pub fn has_same_terms(setup: Setup, form: RoundForm) -> Bool {
  form == RoundForm { ..form_of(setup), closes_at: form.closes_at }
}

fn form_of(setup: Setup) -> RoundForm {
  Setup { ending, theme, word_limit, closes_at } = setup
  RoundForm { ending, theme, word_limit, closes_at }
}

fn read_form(form: RoundForm, now: Moment) -> Setup {
  ending = typing.read_ending(form.ending)
    else fail calls.invalid("Enter one ending, in letters, such as ari.", field: "ending")

  if form.closes_at is some(closes_at) and closes_at <= now {
    fail calls.invalid("That time has already passed.", field: "closes_at")
  }

  Setup { ending, theme: form.theme, word_limit: form.word_limit, closes_at: form.closes_at }
}
