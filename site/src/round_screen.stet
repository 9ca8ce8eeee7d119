// A round. What's below its heading depends on its stage, and on who is looking.
import icons { Icon }
import ../../share/names
import ../../src/lists
import ../../src/results
import ../../src/rounds { RoundInfo }
import ./layout { LiveShell }
import ./own_list { OwnList }
import ./round_results { RoundResults }
import ./round_tiles { StageBadge, Timing }
import ./ruling_sheet { RulingSheet }
import ./running { Running }

view RoundScreen(id: Text) at "/rounds/{id}" in LiveShell {
  live round = await Server.rounds.get(id)
  live own_words = await Server.lists.mine(id)
  live outcome = await Server.results.of_round(id)

  <title>"-{@round.setup.ending}: {@round.setup.theme}"</title>
  <RoundHeading round={@round}/>
  if @outcome is some(outcome) {
    <RoundResults outcome={outcome} ending={@round.setup.ending}/>
  } else if not @round.is_taught_by_me {
    <OwnList round={@round} own_words={@own_words}/>
  } else if @round.stage is :open {
    <Running round={@round}/>
  } else {
    <RulingSheet round={@round}/>
  }
}

view RoundHeading(round: RoundInfo) {
  <a class="back" href="/classes/{round.class_id}">
    <Icon name={icons.arrow_left}/>
    {names.shown(round.class_name)}
  </a>
  <div class="round-heading">
    <p class="ending" lang="eu">"-{round.setup.ending}"</p>
    <div>
      <h1>{round.setup.theme}</h1>
      <p class="muted">
        <StageBadge round={round}/>
        " Up to {round.setup.word_limit.with_noun("word", "words")} each · "
        <Timing round={round}/>
      </p>
    </div>
  </div>
}
