// The table of features, which engineers keep up to date.
import calls
import fields
import icons { Icon }
import locale
import extra/data_table
import widgets/dialog
import ../../share/dependencies { Feature, names_of }
import ../../share/standings { Standing, standings }
import ../../share/units { Hundredths }
import ../../src/account
import ../../src/features
import ./feature_form { FeatureDialog }
import ./layout { Shell }

data FeatureRow { id: Text, name: Text, instructions: Text, rate: Hundredths, needs: Text }

FeatureRow is fields.Fields

fn table_rows(all: [Feature]) -> List<FeatureRow> {
  all.map(feature => {
    Feature { id, name, instructions, rate, needs, .. } = feature
    FeatureRow { id, name, instructions, rate, needs: names_of(all, needs).join(", ") }
  })
}

view FeaturesScreen() at "/features" in Shell {
  live me = await Server.account.me()
  live all = await Server.features.list()
  live removable = await Server.features.removable()
  live explained = standings(@all)
  var is_adding = false
  var edited_id: Text? = none

  <title>"Features"</title>
  <header>
    <hgroup>
      <h1>"Features"</h1>
      <p>"A feature's load is the requests a second that it costs for every 1,000 fans."</p>
    </hgroup>
    if @me.is_engineer {
      <button class="primary" on.click={@is_adding = true}>
        <Icon name={icons.plus}/>"Add a feature"
      </button>
    }
  </header>
  <Totals all={@explained}/>
  <FeatureTable all={@explained}>
    view buttons(feature) {
      if @removable.has(feature.id) { <RemoveButton feature={feature}/> }
      if @me.is_engineer {
        <button
          class="ghost icon small"
          aria-label="Edit {feature.name}"
          on.click={@edited_id = feature.id}
        >
          <Icon name={icons.pencil}/>
        </button>
      }
    }
  </FeatureTable>
  if @is_adding {
    <FeatureDialog feature={none} all={@all} on.close={@is_adding = false}/>
  }
  if @all.first_where(it => it.id == @edited_id) is some(feature) {
    <FeatureDialog feature={feature} all={@all} on.close={@edited_id = none}/>
  }
}

view Totals(all: [Standing]) {
  live total = all.sum(it => it.feature.rate)
  live kept = all.filter(it => it.fate.has_to_stay_on()).sum(it => it.feature.rate)

  <dl class="stats">
    <div><dt>"Load with everything on"</dt><dd>{locale.number(@total)}</dd></div>
    <div><dt>"Can be switched off"</dt><dd>{locale.number(@total - @kept)}</dd></div>
    <div><dt>"Has to stay on"</dt><dd>{locale.number(@kept)}</dd></div>
  </dl>
}

view FeatureTable(all: [Standing], buttons: view(Feature)) {
  live rows = table_rows(all.map(it => it.feature))
  live columns = [
    data_table.column("name", "Feature", cell_class: "wrap", also_shows: ["instructions"]),
    data_table.column("rate", "Load"),
    data_table.column("needs", "Needs", cell_class: "wrap"),
    data_table.column("ranking", "Ranking", has_data: false),
    data_table.actions_column("Actions", width: 88),
  ]
  live table = data_table.table(@rows, row => row.id, @columns, default_sort: "-rate")

  <data_table.DataTable
    table={@table}
    label="Features"
    empty="No engineer has entered a feature yet."
  >
    view cell(row, field) {
      standing = all.first_where(it => it.feature.id == row.id) else return
      match field {
        "name" => <div class="titled">
          <strong>{row.name}</strong><small>{row.instructions}</small>
        </div>
        "rate" => <span class="rate">{locale.number(row.rate, decimals: 2)}</span>
        "needs" => <span class="needs">
          if row.needs.is_empty() { "–" } else { {row.needs} }
        </span>
        "ranking" => <StandingBadge standing={standing}/>
        else => <div class="row-buttons">buttons(standing.feature)</div>
      }
    }
  </data_table.DataTable>
}

view StandingBadge(standing: Standing) {
  match (standing.fate, standing.place) {
    (:essential, _) => <span class="badge success">"Essential"</span>
    (:kept_for(_), _) => <span class="badge success">"An essential needs it"</span>
    (_, some(place)) => <span class="badge">"No. {place}"</span>
    (_, none) => <span class="badge warning">"Not ranked yet"</span>
  }
}

view RemoveButton(feature: Feature) {
  live decision = calls.deciding_on(feature)

  <button
    class="ghost icon small"
    aria-label="Remove {feature.name}"
    on.click={
      detail = "Plans will stop counting its load, so only do this once it has left the app."
      if await dialog.confirm(
        "Remove {feature.name}?",
        detail,
        accept: "Remove",
        is_destructive: true,
      ) {
        await Server.features.remove(@decision.seen)
      }
    }
  >
    <Icon name={icons.trash}/>
  </button>
}
