// The first screen.
import ./layout { Shell }

view MatchesScreen() at "/" in Shell { <h1>"Matches"</h1> }
