// The plan that's being worked on, and the sofa that it makes.
import ../rules/corridor { Corridor }
import ../rules/sofa { carve_sofa, costliest_moment }
import ../rules/trip { Trip }

pub var corridor = Corridor.corner

pub live plan = @corridor.first_plan()
pub live trip = Trip(@plan)

// No foam is ever stored. All that the page shows of it follows from the plan.
pub live sofa = carve_sofa(@plan)
pub live losses = @sofa.losses()
pub live costliest = costliest_moment(@losses)

pub fn enter(chosen: Corridor) { @corridor = chosen }
