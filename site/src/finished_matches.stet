// The matches that are over, and what they've left off.
import fields
import locale
import extra/data_table
import ../../src/matches { Match }

data MatchRow { id: Text, name: Text, kickoff: Moment, crowd: Int, engineer: Text }

MatchRow is fields.Fields

pub view FinishedMatches(games: [Match]) {
  live rows = games.filter_map(game => MatchRow {
    id: game.id,
    name: game.fixture.name,
    kickoff: game.fixture.kickoff,
    crowd: try game.kept_crowd,
    engineer: game.on_duty?.name else "",
  })

  live columns = [
    data_table.column("name", "Match"),
    data_table.column("kickoff", "Kick-off"),
    data_table.column("engineer", "On duty"),
    data_table.column("crowd", "Planned crowd"),
  ]
  live table = data_table.table(@rows, row => row.id, @columns, default_sort: "-kickoff")

  <section>
    <h2>"Finished"</h2>
    <data_table.DataTable table={@table} label="Finished matches">
      view cell(row, field) {
        match field {
          "name" => <a class="row-link" href="/matches/{row.id}">{row.name}</a>
          "kickoff" => "{locale.date_time(row.kickoff)}"
          "crowd" => "{row.crowd.with_commas()}"
          else => "{row.engineer}"
        }
      }
    </data_table.DataTable>
  </section>
}

pub view LeftOff(finished: [Match]) {
  for game in finished if game.own_tick_count > 0 {
    <p class="alert danger left-off">
      <span>
        <a href="/matches/{game.id}">{game.fixture.name}</a>
        " has finished, with {game.own_tick_count.with_noun("feature", "features")} still off."
      </span>
    </p>
  }
}
