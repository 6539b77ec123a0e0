// Tells the builder what they asked for and didn't get, in a wall that could still be laid.
import ./plan { Plan }
import ./wall { row_number_at }

pub fn warnings_for(plan: Plan) -> List<Text> {
  var messages = List<Text>()
  if plan.complete_diamonds == 0 {
    (width, height) = (plan.lattice.diamond_width(), plan.lattice.diamond_height())
    messages.push("no shift leaves a diamond complete. One is {width} wide and {height} high")
  }

  for y in plan.empty_bands() {
    messages.push("--band {row_number_at(y)} has no room for a dark header")
  }

  messages
}
