// The first screen.
import ./layout { InFamily }

view ShareScreen() at "/" in InFamily {
  <title>"Your share"</title>
  <h1>"Your share"</h1>
}
