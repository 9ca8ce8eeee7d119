// Proves the brief's first rule: lists stay secret until the round closes. Nothing calls this code.
// Each public function is named for an export. It shows that the reply, or the refusal, is the same
// whatever words another student has on their list in an open round. Add one for each new export
// that reads `db.lists`.
import calls { Edit }
import server/backend { Staff, Tx, User }
import server/private_rows { Private }
import ../share/words { Word }
import ./access
import ./account
import ./books
import ./classes
import ./earlier_uses
import ./handover
import ./lists
import ./results
import ./rounds { RoundForm }
import ./rulings { Join, Ruling }
import ./scorecards
import ./state { Round, State, WordList }
import ./students

// Other words for a student's list. There may be more of them, or fewer.
pub data Swap { round_id: Text, student_id: Text, list: WordList }

// Whether the swap is of a list that this user mustn't see. Who has started one is no secret.
fn Swap.is_hidden_from(self, user_id: Str, db: State) -> Bool {
  @student_id != user_id and db.lists.has(@key()) and db.rounds.get(@round_id)?.stage == :open
}

fn Swap.key(self) -> (Text, Text) { (@round_id, @student_id) }

type Outcome<T, E> = replied(T) | refused(E)

fn outcome<T, E>(call: fn() -> T fails E) -> Outcome<T, E> {
  :replied(call() catch failure { return :refused(failure) })
}

// Asks, swaps the list, asks again, and compares the answers.
fn query_ignores_swap<T: Owned, E: Owned>(
  edit db: State,
  user: User,
  swap: Swap,
  ask: fn(State) -> T fails E,
) -> ProofOnly<Bool> {
  if not swap.is_hidden_from(user.id, db) { return proof_only(true) }

  before = outcome(() => ask(db))
  spec was = db
  db.lists.put(swap.key(), Private(swap.student_id, swap.list))
  proof reads_agree(was, db, access.reader(user), swap.key())
  proof advice_agrees(was, db, user)
  after = outcome(() => ask(db))
  proof_only(identical(before, after))
}

// A change to the words of an open list changes nothing that the queries are built from.
proof fn reads_agree(was: State, db: State, caller: access.Caller, key: (Text, Text)) {
  require key.1 != caller.id
  require identical(was.rounds, db.rounds), identical(was.rulings, db.rulings)
  require identical(was.joins, db.joins)
  require db.lists.differs_only_at(was.lists, key),
    db.lists.row(key) is not none,
    was.lists.row(key) is not none
  require identical(
    was.lists.entries().map(entry => entry.0),
    db.lists.entries().map(entry => entry.0),
  )
  require db.rounds.row(key.0)?.stage == :open
  claim every id: Text { was.lists.count_under(id) == db.lists.count_under(id) }
  claim read_alike(was, db, caller)
}

// Whether each way of reading the lists gives the same before and after.
spec fn read_alike(was: State, db: State, caller: access.Caller) -> Bool {
  (every id: Text {
    if scorecards.of_round(was, id) returns first and scorecards.of_round(db, id) returns second {
      identical(first, second)
    }
  })
    and (every id: Text {
      if access.handed_in(was, id) returns first and access.handed_in(db, id) returns second {
        identical(first, second)
      }
    })
    and (every id: Text {
      if was.scored_rounds_of(id) returns first and db.scored_rounds_of(id) returns second {
        identical(first, second)
      }
    })
    and every id: Text {
      if access.own_words(was, caller, id) returns first
          and access.own_words(db, caller, id) returns second {
        identical(first, second)
      }
    }
}

// A book and a list's hints get nothing from the lists but those reads.
proof fn advice_agrees(was: State, db: State, user: User) {
  require identical(db, State { ..was, lists: db.lists }), read_alike(was, db, access.reader(user))
  claim every id: Text {
    every played: List<(Text, Round)> {
      if books.book_from(was, id, played) returns first
          and books.book_from(db, id, played) returns second {
        identical(first, second)
      }
    }
  }

  claim every id: Text {
    if lists.mine(user, was, id) returns first and lists.mine(user, db, id) returns second {
      identical(first, second)
    }
  }

  prove every id: Text {
    every words: List<Word> {
      if earlier_uses.known_uses(was, id, words) returns first
          and earlier_uses.known_uses(db, id, words) returns second {
        identical(first, second)
      }
    }
  }

  caller = access.reader(user)
  prove if lists.own_turns(was, caller) returns first
      and lists.own_turns(db, caller) returns second {
    identical(first, second)
  }
}

// ## Queries

pub fn lists_mine(edit db: State, user: User, swap: Swap, id: Text) -> ProofOnly<Bool>
    fails nothing {
  claim result

  query_ignores_swap(edit db, user, swap, seen => lists.mine(user, seen, id))
}

pub fn lists_turnout(edit db: State, user: User, swap: Swap, id: Text) -> ProofOnly<Bool>
    fails nothing {
  claim result

  query_ignores_swap(edit db, user, swap, seen => lists.turnout(user, seen, id))
}

pub fn rounds_get(edit db: State, user: User, swap: Swap, id: Text) -> ProofOnly<Bool>
    fails nothing {
  claim result

  query_ignores_swap(edit db, user, swap, seen => rounds.get(user, seen, id))
}

pub fn rounds_in_class(edit db: State, user: User, swap: Swap, id: Text) -> ProofOnly<Bool>
    fails nothing {
  claim result

  query_ignores_swap(edit db, user, swap, seen => rounds.in_class(user, seen, id))
}

pub fn rounds_current(edit db: State, user: User, swap: Swap) -> ProofOnly<Bool> fails nothing {
  claim result

  query_ignores_swap(edit db, user, swap, seen => rounds.current(user, seen))
}

pub fn rulings_sheet(edit db: State, user: User, swap: Swap, id: Text) -> ProofOnly<Bool>
    fails nothing {
  claim result

  query_ignores_swap(edit db, user, swap, seen => rulings.sheet(user, seen, id))
}

pub fn results_of_round(edit db: State, user: User, swap: Swap, id: Text) -> ProofOnly<Bool>
    fails nothing {
  claim result

  query_ignores_swap(edit db, user, swap, seen => results.of_round(user, seen, id))
}

pub fn results_of_class(edit db: State, user: User, swap: Swap, id: Text) -> ProofOnly<Bool>
    fails nothing {
  claim result

  query_ignores_swap(edit db, user, swap, seen => results.of_class(user, seen, id))
}

pub fn books_mine(edit db: State, user: User, swap: Swap) -> ProofOnly<Bool> fails nothing {
  claim result

  query_ignores_swap(edit db, user, swap, seen => books.mine(user, seen))
}

pub fn books_of_student(
  edit db: State,
  user: User,
  swap: Swap,
  id: Text,
  student_id: Text,
) -> ProofOnly<Bool> fails nothing {
  claim result

  query_ignores_swap(edit db, user, swap, seen => books.of_student(user, seen, id, student_id))
}

pub fn classes_mine(edit db: State, user: User, swap: Swap) -> ProofOnly<Bool> fails nothing {
  claim result

  query_ignores_swap(edit db, user, swap, seen => classes.mine(user, seen))
}

pub fn classes_get(edit db: State, user: User, swap: Swap, id: Text) -> ProofOnly<Bool>
    fails nothing {
  claim result

  query_ignores_swap(edit db, user, swap, seen => classes.get(user, seen, id))
}

pub fn students_list(edit db: State, user: User, swap: Swap, id: Text) -> ProofOnly<Bool>
    fails nothing {
  claim result

  query_ignores_swap(edit db, user, swap, seen => students.list(user, seen, id))
}

pub fn account_me(edit db: State, user: User, swap: Swap) -> ProofOnly<Bool> fails nothing {
  claim result

  query_ignores_swap(edit db, user, swap, seen => account.me(user, seen))
}

pub fn handover_list(edit db: State, staff: Staff, swap: Swap) -> ProofOnly<Bool> fails nothing {
  claim result

  query_ignores_swap(edit db, User.of_staff(staff), swap, seen => handover.list(staff, seen))
}

// ## Mutations

// Makes the same change with each of the two lists. It compares the answers, and then all that's
// saved apart from that list's words, so that none of them can have been copied elsewhere.
fn change_ignores_swap<T: Owned, E: Owned>(
  db: State,
  tx: Tx,
  swap: Swap,
  change: fn(edit State, edit Tx) -> T fails E,
) -> ProofOnly<Bool> {
  if not swap.is_hidden_from(tx.user_id, db) { return proof_only(true) }

  var one = copy db, other = copy db, one_tx = copy tx, other_tx = copy tx

  // allow(lost-edit): the copies are only compared
  other.lists.put(swap.key(), Private(swap.student_id, swap.list))
  proof reads_agree(one, other, access.writer(tx), swap.key())

  // allow(lost-edit): as above
  first = outcome(() => change(edit one, edit one_tx))

  // allow(lost-edit): as above
  second = outcome(() => change(edit other, edit other_tx))
  proof_only(identical(first, second) and differ_only_in(one, other, swap.key()))
}

spec fn differ_only_in(one: State, other: State, hidden: (Text, Text)) -> Bool {
  identical(other, State { ..one, lists: other.lists }) and every key: (Text, Text) {
    if key == hidden {
      (one.lists.row(key) is none) == (other.lists.row(key) is none)
    } else {
      identical(one.lists.row(key), other.lists.row(key))
    }
  }
}

pub fn lists_add(
  db: State,
  tx: Tx,
  swap: Swap,
  id: Text,
  words: Text,
  shown: RoundForm?,
) -> ProofOnly<Bool> fails nothing {
  claim result

  change_ignores_swap(
    db,
    tx,
    swap,
    (seen, own) => lists.add(edit seen, edit own, id, words, shown: shown),
  )
}

pub fn lists_remove(db: State, tx: Tx, swap: Swap, id: Text, word: Text) -> ProofOnly<Bool>
    fails nothing {
  claim result

  change_ignores_swap(db, tx, swap, (seen, own) => lists.remove(edit seen, edit own, id, word))
}

pub fn rounds_change(
  db: State,
  tx: Tx,
  swap: Swap,
  id: Text,
  form: Edit<RoundForm>,
) -> ProofOnly<Bool> fails nothing {
  claim result

  change_ignores_swap(db, tx, swap, (seen, own) => rounds.change(edit seen, edit own, id, form))
}

pub fn rounds_close(db: State, tx: Tx, swap: Swap, id: Text) -> ProofOnly<Bool> fails nothing {
  claim result

  change_ignores_swap(db, tx, swap, (seen, own) => rounds.close(edit seen, edit own, id))
}

pub fn rounds_delete(db: State, tx: Tx, swap: Swap, id: Text) -> ProofOnly<Bool> fails nothing {
  claim result

  change_ignores_swap(db, tx, swap, (seen, own) => rounds.delete(edit seen, edit own, id))
}

pub fn rounds_start(db: State, tx: Tx, swap: Swap, id: Text, form: RoundForm) -> ProofOnly<Bool>
    fails nothing {
  claim result

  change_ignores_swap(db, tx, swap, (seen, own) => rounds.start(edit seen, edit own, id, form))
}

pub fn rulings_save(
  db: State,
  tx: Tx,
  swap: Swap,
  id: Text,
  given: List<Ruling>,
  joins: List<Join>,
) -> ProofOnly<Bool> fails nothing {
  claim result

  change_ignores_swap(
    db,
    tx,
    swap,
    (seen, own) => rulings.save(edit seen, edit own, id, given, joins: joins),
  )
}

pub fn students_join(db: State, tx: Tx, swap: Swap, code: Text) -> ProofOnly<Bool> fails nothing {
  claim result

  change_ignores_swap(db, tx, swap, (seen, own) => students.join(edit seen, edit own, code))
}

pub fn students_remove(db: State, tx: Tx, swap: Swap, id: Text, student_id: Text) -> ProofOnly<Bool>
    fails nothing {
  claim result

  change_ignores_swap(
    db,
    tx,
    swap,
    (seen, own) => students.remove(edit seen, edit own, id, student_id),
  )
}

pub fn students_let_back_in(
  db: State,
  tx: Tx,
  swap: Swap,
  id: Text,
  student_id: Text,
) -> ProofOnly<Bool> fails nothing {
  claim result

  change_ignores_swap(
    db,
    tx,
    swap,
    (seen, own) => students.let_back_in(edit seen, edit own, id, student_id),
  )
}
