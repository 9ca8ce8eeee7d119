// Rounds at a glance, for the first screen and a class's.
import locale
import widgets/relative_time { RelativeTime }
import ../../src/rounds { RoundInfo }

pub view RoundTiles(listed: List<RoundInfo>) {
  <div class="tiles">
    for round in listed { <RoundTile round={round}/> }
  </div>
}

view RoundTile(round: RoundInfo) {
  <a class="card tile round-card" href="/rounds/{round.id}" aria-label={round.setup.theme}>
    <div class="top">
      <span class="ending" lang="eu">"-{round.setup.ending}"</span>
      <StageBadge round={round}/>
    </div>
    <h3>{round.setup.theme}</h3>
    <p class="muted">"{round.class_name} · " <Timing round={round}/></p>
  </a>
}

pub view StageBadge(round: RoundInfo) {
  match round.stage {
    :open => <span class="badge success">"Open"</span>
    :closed => <span class="badge warning">"Awaiting rulings"</span>
    :scored => <span class="badge">"Scored"</span>
  }
}

pub view Timing(round: RoundInfo) {
  if round.stage is :open and round.setup.closes_at is some(closes_at) {
    "closes "
    <RelativeTime at={closes_at}/>
  } else {
    "set on {locale.moment_date(round.opened_at)}"
  }
}
