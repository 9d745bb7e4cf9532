// Two matches, each with its own engineer. team.tests has the features' figures.
import calls { Seen }
import test_tabs { BrowserTab }
import server/scenarios { TestClient }
import ../duty
import ../matches
import ./accounts { invited }
import ./team { Team, at, fixture }

// Eve is on duty for the derby, and Sam for the cup. `eve` and `sam` are their matches' screens.
pub data Saturday {
  team: Team,
  sam_client: TestClient,
  derby: Text,
  cup: Text,
  eve: BrowserTab,
  sam: BrowserTab,
}

pub fn Saturday.new(
  derby_fans: Int = 40_000,
  cup_fans: Int = 40_000,
  cup_at: Str = "15:00",
) -> Saturday {
  (team, (sam_client, _)) = (Team(), invited("sam", :engineer))
  derby = team.start_match(derby_fans)
  cup = sam_client.send(Server.matches.add(fixture("Cup", cup_fans, at(cup_at))))
  sam_client.send(Server.duty.start(cup, Seen.of(none)))
  (eve, sam) = (team.eve.open_tab("/matches/{derby}"), sam_client.open_tab("/matches/{cup}"))
  Saturday { team, sam_client, derby, cup, eve, sam }
}
