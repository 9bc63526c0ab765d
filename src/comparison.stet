// Sets the runner's own route beside the planned one.
import ./report
import ./route { Route }
import ./times
import ./world { World }

// Returns what follows the usual report, which is nothing if she gave no route.
pub fn text(world: World, planned: Route, given: Route?) -> Text {
  own = given else return ""
  if own == planned { return "\nThe planned route is yours.\n" }
  lag = times.format(own.expected_time() - planned.expected_time())
  "\nYour route is {lag} slower\n" + report.route_text(world, own)
}
