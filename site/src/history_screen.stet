// Everything that anyone has changed, with the newest first.
import avatar { Avatar }
import locale
import ../../src/history { Entry }
import ./layout { Shell }

view HistoryScreen(before: Text? = none, of: Text = "") at "/history" in Shell {
  live page = await Server.history.latest(before, if of.is_empty() { none } else { of })

  <title>"History"</title>
  <header>
    <hgroup>
      <h1>"History"</h1>
      <p>
        if of.is_empty() {
          "Every change to a feature, the ranking, a match or a switch, and to who may do what."
        } else {
          "Every change to one match and its switches."
        }
      </p>
    </hgroup>
  </header>
  if @page.items.is_empty() { <p class="empty">"Nothing has happened yet."</p> }
  <EntryList entries={@page.items}/>
  <nav class="row" aria-label="Pages">
    if before is not none { <a href="/history?of={of}">"Newest"</a> }
    if @page.next is some(next) {
      <a href="/history?of={of}&before={next}" class="end">"Older"</a>
    }
  </nav>
}

pub view EntryList(entries: [Entry], names_matches: Bool = true) {
  <ul class="list entries">
    for entry in entries {
      <li>
        <Avatar name={entry.person}/>
        <div>
          <p><strong>{entry.person}</strong>" {entry.deed}"</p>
          <small>
            {locale.date_time(entry.at)}
            if names_matches and entry.match_name is some(name) { " · {name}" }
          </small>
        </div>
      </li>
    }
  </ul>
}
