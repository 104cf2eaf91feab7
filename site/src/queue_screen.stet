// The first screen.
import ./layout { Shell }

view QueueScreen() at "/" in Shell {
  <title>"Requests"</title>
  <h1>"Requests"</h1>
}
