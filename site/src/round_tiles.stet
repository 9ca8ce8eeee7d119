// Rounds at a glance, for the first screen and a class's.
import locale
import widgets/relative_time { RelativeTime }
import ../../share/names
import ../../src/rounds { RoundInfo }

pub view RoundTiles(listed: List<RoundInfo>) {
  <div class="tiles">
    for round in listed { <RoundTile round={round}/> }
  </div>
}

view RoundTile(round: RoundInfo) {
  <a class="card tile round-card" href="/rounds/{round.id}" aria-label={round.setup.theme}>
    <div class="top">
      <span class="ending" lang="eu">"-{round.setup.ending}"</span>
      <StageBadge round={round}/>
    </div>
    <h3>{round.setup.theme}</h3>
    <p class="muted">"{names.shown(round.class_name)} · " <Timing round={round}/></p>
    if round.stage is not :scored { <p class="next-step">{next_step(round)}</p> }
  </a>
}

fn next_step(round: RoundInfo) -> Text {
  lists = round.list_count.with_noun("list", "lists")
  match (round.stage is :open, round.is_taught_by_me) {
    (true, true) => "{lists} started"
    (true, false) =>
      "You have {round.own_word_count} of {round.setup.word_limit.with_noun("word", "words")}"
    (false, true) => "{lists} to rule on"
    (false, false) => "Your teacher is ruling"
  }
}

pub view StageBadge(round: RoundInfo) {
  match round.stage {
    :open => <span class="badge success">"Open"</span>
    :closed => <span class="badge warning">"Awaiting rulings"</span>
    :scored => <span class="badge">"Scored"</span>
  }
}

pub view Timing(round: RoundInfo) {
  if round.stage is :open and round.setup.closes_at is some(closes_at) {
    "closes "
    <RelativeTime at={closes_at}/>
  } else {
    "set on {locale.moment_date(round.opened_at)}"
  }
}
