// The form that adds a feature or edits one.
import editing { Draft }
import text_search
import widgets/combobox { MultiSelect, Option }
import widgets/dialog
import ../../share/dependencies { Feature }
import ../../share/forms { Details }
import ../../src/features
import ./layout { Field }

// `feature` is none for a new one.
pub view FeatureDialog(feature: Feature?, all: [Feature], on.close) {
  var draft = Draft.of(feature.map(it => Details(it)))
  live title = if feature is none { "New feature" } else { "Edit feature" }

  <dialog.Dialog aria-label={@title} on.close={on.close()}>
    <form
      edits={edit @draft}
      key={feature?.id else "new"}
      on.submit={
        match feature {
          some(saved) => await Server.features.update(saved.id, form)
          none => _ = await Server.features.add(form)
        }
        on.close()
      }
    >
      <h2>{@title}</h2>
      <Field label="Name" value={edit @draft.name} required autofocus/>
      <Field
        label="Load per 1,000 fans"
        hint="In requests a second, such as 12.5."
        inputmode="decimal"
        value={edit @draft.rate}
        required
      />
      <NeedsPicker others={all.filter(it => it.id != feature?.id)} needs={edit @draft.needs}/>
      <Field
        label="How to switch it off"
        hint="Optional. The engineer on duty sees this beside the tick."
        value={edit @draft.instructions}
      />
      <footer>
        <button type="button" on.click={on.close()}>"Cancel"</button>
        <button class="primary">"Save"</button>
      </footer>
    </form>
  </dialog.Dialog>
}

// The draft has only what's been chosen, so any other typing stops the form, or it would be lost.
view NeedsPicker(others: [Feature], edit needs: Draft<List<Text>>) {
  var search = ""
  live options = others.map(it => Option { value: it.id, label: it.name })
  live chosen = (@needs.value() else []).map(id => Option {
    value: id,
    label: others.first_where(it => it.id == id)?.name else "A removed feature",
  })

  <div class="field">
    <label for="needs">"Needs"</label>
    <MultiSelect
      id="needs"
      form-part={edit @needs}
      form-problem={if not @search.is_blank() { "Choose a feature from the list, or clear this." }}
      chosen={@chosen}
      options={@options.filter(it => text_search.contains(it.label, @search))}
      on.search={@search = value}
      on.change={@needs.set(value.map(it => it.value))}
    />
    <small class="muted">"If any of these is switched off, this feature goes off with it."</small>
  </div>
}
