// Two matches, each with its own engineer. team.tests has the features' figures.
import test_tabs { BrowserTab }
import server/scenarios { TestClient }
import ./accounts { invited }
import ./team { Team, add_and_go_on_duty, at, fixture }

// Eve is on duty for the derby, and Sam for the cup. `eve` and `sam` are their matches' screens.
pub data Saturday {
  team: Team,
  sam_client: TestClient,
  derby: Text,
  cup: Text,
  eve: BrowserTab,
  sam: BrowserTab,
}

pub fn Saturday.new(
  derby_fans: Int = 40_000,
  cup_fans: Int = 40_000,
  cup_at: Str = "15:00",
) -> Saturday {
  (team, (sam_client, _)) = (Team(), invited("sam", :engineer))
  derby = team.start_match(derby_fans)
  cup = add_and_go_on_duty(sam_client, fixture("Cup", cup_fans, at(cup_at)))
  (eve, sam) = (team.eve.open_tab("/matches/{derby}"), sam_client.open_tab("/matches/{cup}"))
  Saturday { team, sam_client, derby, cup, eve, sam }
}
