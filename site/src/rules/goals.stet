// The scores that earn a corridor's three stars. Your Hallway has none.
import ./corridor { Corridor }

pub table goals(corridor: Corridor) -> List<Int> {
  :corner     => [4500, 5200, 5385]
  :squeeze    => [2800, 3200, 3265]
  :dogleg     => [3400, 3800, 3885]
  :landing    => [3900, 4500, 4850]
  :hallway(_) => []
}

pub fn stars(corridor: Corridor, score: Int) -> Int { goals(corridor).count(goal => score >= goal) }

pub fn next_goal(corridor: Corridor, score: Int) -> Int? {
  goals(corridor).first_where(goal => score < goal)
}

// How far a score has come from the goal before this star's, as a percentage.
pub fn percent_toward(corridor: Corridor, star: Int, score: Int) -> Int {
  from = goals(corridor).get(star - 1) else 0
  ((score - from) * 100 / (goals(corridor)[star] - from)).clamp(0, 100)
}
