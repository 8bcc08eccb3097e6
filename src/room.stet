// Whether anybody could ever step ahead, whatever the rule.
//
// That takes a boat with room for one type of party, and not for another that's at the front.
import ./day { bags_in, people_in }
import ./lines { Line }
import ./stand { Boat, Party, Stand }

spec fn fits_beside(stand: Stand, boat: Boat, aboard: Line, party: Party) -> Bool {
  people_in(stand, aboard.kinds) + party.people <= boat.seats
    and bags_in(stand, aboard.kinds) + party.bags <= boat.bags
}

// Whether these parties leave room for some types of party, but not for all.
pub spec fn only_some_fit(stand: Stand, boat: Boat, aboard: Line) -> Bool {
  any party in stand.parties { fits_beside(stand, boat, aboard, party) }
    and any party in stand.parties { not fits_beside(stand, boat, aboard, party) }
}

pub spec fn could_step_ahead(stand: Stand) -> Bool {
  any boat in stand.boats {
    any aboard: Line { only_some_fit(stand, boat, aboard) }
  }
}
