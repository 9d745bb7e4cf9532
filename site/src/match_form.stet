// The form that adds a match or edits one.
import editing { Draft }
import router
import widgets/dialog
import ../../src/matches { Match }
import ./layout { Field }

// `game` is none for a new match.
pub view MatchDialog(game: Match?, on.close) {
  var draft = Draft.of(game?.fixture)
  live title = if game is none { "New match" } else { "Edit match" }

  <dialog.Dialog aria-label={@title} on.close={on.close()}>
    <form
      edits={edit @draft}
      key={game?.id else "new"}
      on.submit={
        if game is some(saved) {
          await Server.matches.update(saved.id, form)
          on.close()
        } else {
          id = await Server.matches.add(form)
          router.push("/matches/{id}")
        }
      }
    >
      <h2>{@title}</h2>
      <Field
        label="Match"
        placeholder="Rovers v United"
        value={edit @draft.name}
        required
        autofocus
      />
      <Field
        label="Kick-off"
        hint="In your own time zone."
        type="datetime-local"
        value={edit @draft.kickoff}
        required
      />
      <Field
        label="Busy for"
        hint="The minutes from kick-off until the crowd has left the app."
        inputmode="numeric"
        value={edit @draft.busy_minutes}
        required
      />
      <Field
        label="Expected crowd"
        hint="The most fans in the app at once."
        inputmode="numeric"
        value={edit @draft.expected_crowd}
        required
      />
      <Field
        label="Server capacity"
        hint="The requests a second that the servers can safely take."
        inputmode="numeric"
        value={edit @draft.capacity}
        required
      />
      <footer>
        <button type="button" on.click={on.close()}>"Cancel"</button>
        <button class="primary">"Save"</button>
      </footer>
    </form>
  </dialog.Dialog>
}
