// A table of students by their points.
import extra/data_table
import ../../src/results { Standing }

pub view Standings(standings: List<Standing>) {
  live columns = [
    data_table.column("place", "Place", width: 72),
    data_table.column("name", "Student", cell_class: "wrap"),
    data_table.column("accepted_count", "Accepted", cell_class: "wide-only"),
    data_table.column("unique_count", "Nobody else found", cell_class: "wide-only"),
    data_table.column("points", "Points"),
  ]
  live table = data_table.table(standings, it => it.id, @columns, is_paged: false)
  live best = standings.map(it => it.points).max() else 0

  <data_table.Table table={@table} label="Standings" class="standings" cards={false}>
    view cell(standing, field) {
      match field {
        "name" => {
          <span class="student">"{standing.name} "</span>
          if standing.is_me { <span class="badge primary">"You"</span> }
        }
        "points" => <Points points={standing.points} best={@best}/>
        else => "{@table.cell_text(standing, field)}"
      }
    }
  </data_table.Table>
}

view Points(points: Int, best: Int) {
  <span class="points">
    <span class="track wide-only">
      <span class="bar" style.width="{points * 100 / max(best, 1)}%"></span>
    </span>
    <strong>"{points}"</strong>
  </span>
}
