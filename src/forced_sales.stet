// Decides whose lots may be sold. An heir who can pay doesn't lose a lot to a stranger just to
// raise cash for someone else.
import ./estate { Estate, Fate }
import ./settlement

// Returns a plan that everyone can afford, by selling all that was won by each heir who is short of
// cash. That takes compensation away from the others, who may then be short in their turn. It ends
// because an heir who receives nothing pays nothing.
pub fn sell_until_affordable(estate: Estate, first_choices: [Fate]) -> List<Fate> {
  var fates = copy first_choices
  loop {
    headroom = settlement.exact_headroom(estate, fates)
    if headroom.all(room => room >= 0) { return fates }

    for edit fate in fates {
      if fate is :to_heir(winner) and headroom[winner] < 0 { fate = :sold }
    }
  }
}
