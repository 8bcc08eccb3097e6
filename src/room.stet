// Whether anybody could ever step ahead, whatever the rule.
//
// That takes a boat with room for one type of party, and not for another that's at the front.
import ./day { bags_in, people_in }
import ./lines { Line }
import ./stand { Boat, Count, Party, Stand }

spec fn fits_beside(stand: Stand, boat: Boat, aboard: Line, party: Party) -> Bool {
  people_in(stand, aboard.kinds) + party.people <= boat.seats
    and bags_in(stand, aboard.kinds) + party.bags <= boat.bags
}

// Whether these parties leave room for some types of party, but not for all.
pub spec fn only_some_fit(stand: Stand, boat: Boat, aboard: Line) -> Bool {
  any party in stand.parties { fits_beside(stand, boat, aboard, party) }
    and any party in stand.parties { not fits_beside(stand, boat, aboard, party) }
}

pub spec fn could_step_ahead(stand: Stand) -> Bool {
  any boat in stand.boats {
    any aboard: Line { only_some_fit(stand, boat, aboard) }
  }
}

// This needs no budget once strict order is solved. Until a party is left out while another fits,
// it only goes through the loads that strict order did, and does far less with each.
pub fn lets_anyone_ahead(stand: Stand) -> Bool {
  claim result == could_step_ahead(stand)

  stand.boats.any(boat => ever_fits_only_some(stand, boat))
}

// What's left of a boat.
data Room { seats: Count, bags: Count }

fn Room.fits(self, party: Party) -> Bool { party.people <= @seats and party.bags <= @bags }

fn Room.after(self, party: Party) -> Room {
  Room { seats: @seats - party.people, bags: @bags - party.bags }
}

spec fn Room.is_left_by(self, stand: Stand, boat: Boat, aboard: Line) -> Bool {
  @seats == boat.seats - people_in(stand, aboard.kinds)
    and @bags == boat.bags - bags_in(stand, aboard.kinds)
}

spec fn Room.can_be_left(self, stand: Stand, boat: Boat) -> Bool {
  any aboard: Line { @is_left_by(stand, boat, aboard) }
}

// Whether no party fits, or else each does and leaves one of these rooms.
spec fn Room.is_followed(self, stand: Stand, rooms: Set<Room>) -> Bool {
  every party in stand.parties { not @fits(party) }
    or every party in stand.parties { @fits(party) and rooms.has(@after(party)) }
}

fn ever_fits_only_some(stand: Stand, boat: Boat) -> Bool {
  claim result == any aboard: Line { only_some_fit(stand, boat, aboard) }

  empty = Room { seats: boat.seats, bags: boat.bags }
  var rooms = Set<Room>(), done = 0
  rooms.add(empty)
  prove empty.is_left_by(stand, boat, Line { kinds: [] })
  while done < rooms.size {
    invariant 0 <= done <= rooms.size and rooms.has(empty)
    invariant every room in rooms { room.can_be_left(stand, boat) }
    invariant every at in 0..done { rooms.key_at(at).is_followed(stand, rooms) }

    room = rooms.key_at(done)
    if stand.parties.all(party => room.fits(party)) {
      for kind, party in stand.parties {
        invariant done < rooms.size and rooms.key_at(done) == room and rooms.has(empty)
        invariant every other in rooms { other.can_be_left(stand, boat) }
        invariant every at in 0..done { rooms.key_at(at).is_followed(stand, rooms) }
        invariant every earlier in stand.parties[..kind] { rooms.has(room.after(earlier)) }

        proof one_more_boards(stand, boat, room, kind)
        rooms.add(room.after(party))
      }
    } else if stand.parties.any(party => room.fits(party)) {
      prove every aboard: Line {
        if room.is_left_by(stand, boat, aboard) { only_some_fit(stand, boat, aboard) }
      }

      return true
    }

    done += 1
  }

  prove every aboard: Line { not only_some_fit(stand, boat, aboard) } by {
    rooms_cover_load(stand, boat, rooms, aboard)
  }

  false
}

proof fn one_more_boards(stand: Stand, boat: Boat, room: Room, kind: Size) {
  require room.can_be_left(stand, boat), kind < stand.parties.size, room.fits(stand.parties[kind])
  claim room.after(stand.parties[kind]).can_be_left(stand, boat)

  prove every aboard: Line {
    if room.is_left_by(stand, boat, aboard) {
      room.after(stand.parties[kind]).is_left_by(stand, boat, Line { kinds: aboard.kinds + [kind] })
    }
  }
}

proof fn rooms_cover_load(stand: Stand, boat: Boat, rooms: Set<Room>, aboard: Line) {
  require rooms.has(Room { seats: boat.seats, bags: boat.bags })
  require every room in rooms { room.is_followed(stand, rooms) }
  decreases aboard.kinds.size
  claim if people_in(stand, aboard.kinds) <= boat.seats
      and bags_in(stand, aboard.kinds) <= boat.bags {
    any room in rooms { room.is_left_by(stand, boat, aboard) }
  }

  if aboard.kinds.size > 0 {
    rooms_cover_load(stand, boat, rooms, Line { kinds: aboard.kinds[..aboard.kinds.size - 1] })
  }
}
