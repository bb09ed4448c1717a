// The two records of the corridor on show, and the stars that the player's own bests have earned.
import ../rules/corridor { Corridor, Level, fixed_corridors }
import ../rules/goals
import ../rules/level_state { Attempt }
import ../rules/sofa { score }
import ./saves
import ./workshop

pub fn own_in(corridor: Corridor) -> Attempt {
  Attempt { plan: saves.progress_of(corridor.level()).best_plan(corridor), origin: :own }
}

pub live own = own_in(workshop.corridor)

pub live from_link = saves.progress_of(workshop.level)
  .link_best_plan(workshop.corridor)
  .map(plan => Attempt { plan, origin: :link })

// The tabs always need these four, so they aren't carved again for the scoreboard.
live fixed_scores = Map.of(fixed_corridors, it => (it, score(own_in(it).plan)))

pub live own_score = @fixed_scores.get(workshop.corridor) else score(@own.plan)

// Your Hallway has none to earn.
pub fn stars_in(level: Level) -> Int? {
  for corridor, cells in @fixed_scores {
    if corridor.level() == level { return goals.stars(corridor, cells) }
  }

  none
}
