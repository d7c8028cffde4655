import random
import ./ring { Block }

fn numbered(number: Int) -> Resident {
  Resident { creature: Creature(Block { start: 0, size: 1 }), lineage: 0, generation: number }
}

test "turns go as they would in a plain list, as the ring wraps and grows" (seed: u32) {
  var rng = random.new(seed), roster = Roster(numbered(0))
  var living: List<Int> = [0], round: List<Int> = [0], births = 0
  birth_odds = rng.between(1, 5)
  for _ in 0..400 {
    var is_over = false
    if rng.below(6) < birth_odds {
      births += 1
      roster.add(numbered(births))
      living.push(births)
    } else if living.size > 1 {
      expect roster.oldest_resident().generation == living[0]
      is_over = living.remove(0) == round[0]
      expect roster.remove_oldest() == is_over
    }

    if is_over or rng.below(2) == 0 {
      roster.pass_turn()
      round.remove(0)
      if round.is_empty() { round = copy living }
    }

    expect roster.turn_holder().generation == round[0]
    expect roster.residents().map(resident => resident.generation) == living
      and roster.size() == living.size
  }
}
