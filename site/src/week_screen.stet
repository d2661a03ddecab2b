// The first screen.
import ./layout { Shell }

view WeekScreen() at "/" in Shell {
  <title>"Our week"</title>
  <h1>"Our week"</h1>
}
