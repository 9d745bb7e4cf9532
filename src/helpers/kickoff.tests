// Three matches at one kick-off, with one engineer. team.tests has the features' figures.
import ../history
import ../matches
import ./team { Team }

// Eve is on duty for all three, which kick off at 15:00 with 40,000 fans each.
pub data Kickoff { team: Team, derby: Text, cup: Text, shield: Text }

pub fn Kickoff.new() -> Kickoff {
  team = Team()
  [derby, cup, shield] =
    ["Derby", "Cup", "Shield"].map(name => team.start_match(40_000, name: name)) else never
  Kickoff { team, derby, cup, shield }
}

pub fn Kickoff.ids(self) -> List<Text> { [@derby, @cup, @shield] }

// The crowd of each match's kept plan, or none while it's open.
pub fn Kickoff.kept_crowds(self) -> List<Int?> {
  @team.pat.send(Server.matches.list()).map(it => it.kept_crowd.map(crowd => Int(crowd)))
}

// How many times each of the three logs says that full time was called.
pub fn Kickoff.whistles(self) -> List<Int> {
  @ids().map(id => {
    log = @team.pat.send(Server.history.latest(none, id)).items
    log.count(it => it.deed == "called full time")
  })
}
