// A table of students by their points.
import extra/data_table
import ../../share/names
import ../../src/results
import ../../src/standings { Standing }

pub view ClassStandings(class_id: Text) {
  live standings = Server.results.of_class(class_id)

  if @standings is some(standings) {
    if standings.all(standing => standing.round_count == 0) {
      <p class="empty">"The standings begin when the first round is scored."</p>
    } else {
      <Standings standings={standings} shows_rounds={true}/>
    }
  }
}

pub view Standings(standings: List<Standing>, shows_rounds: Bool = false) {
  live columns = [
    data_table.column("name", "Student"),
    data_table.column("round_count", "Rounds", hidden: not shows_rounds),
    data_table.column("accepted_count", "Accepted"),
    data_table.column("unique_count", "Nobody else found"),
    data_table.column("points", "Points", width: 300, cell_class: "card-top"),
  ]
  live table = data_table.table(standings, it => it.id, @columns, is_paged: false)
  live best = standings.map(it => it.points).max() else 0

  <data_table.Table table={@table} label="Standings" class="standings">
    view cell(standing, field) {
      match field {
        "name" => {
          <span class="place">"{standing.place}."</span>
          <span class="student">" {names.shown(standing.name)} "</span>
          if standing.is_me { <span class="badge primary">"You"</span> }
        }
        "points" => <Points points={standing.points} best={@best}/>
        else => "{@table.cell_text(standing, field)}"
      }
    }
  </data_table.Table>
}

view Points(points: Int, best: Int) {
  <span class="points">
    <span class="track wide-only">
      <span class="bar" style.width="{points * 100 / max(best, 1)}%"></span>
    </span>
    <strong>"{points}"</strong>
  </span>
}
