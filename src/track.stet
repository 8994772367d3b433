// The prints that one hoof leaves: when it lands, where it stands and when it lifts.
// Times and places are in Motion's units.
import ./motion { Motion }

// The body moves on from `from` to `to` meanwhile. The hoof is straight below its leg when the body
// is at `place`. A contact is cut short if reach lifted the hoof before its turn.
pub data Contact {
  landed: Int,
  lifted: Int,
  from: Int,
  to: Int,
  place: Int,
  is_cut_short: Bool = false,
}

pub type Footing = planted(Contact) | swinging(left: Contact, next: Contact)

// `reach` is how far the hoof can be ahead of its leg, or behind it.
pub type Track { pub readonly reach: Size, pub readonly contacts: List<Contact> }
  // The hoof strictly alternates landing and lifting.
  claim every contact in @contacts { contact.landed < contact.lifted }
  claim every j in 0..@contacts.size {
    every i in 0..j { @contacts[i].lifted < @contacts[j].landed }
  }

  // It's never asked to stand where its leg can't reach.
  claim every contact in @contacts { is_within(contact, @reach) }

pub spec fn is_within(contact: Contact, reach: Int) -> Bool {
  (contact.place - contact.from).abs() <= reach and (contact.to - contact.place).abs() <= reach
}

// What a hoof is doing in one millisecond. It's square if it's down, straight below its leg, and
// the horse is stopped.
pub spec data HoofState { landings: Int, is_down: Bool, is_square: Bool }

// In the millisecond that begins at this time.
pub spec fn Track.at(self, time: Int, motion: Motion) -> HoofState {
  HoofState {
    landings: @contacts.count(contact => contact.landed <= time),
    is_down: @contacts.any(contact => contact.landed <= time < contact.lifted),
    is_square: motion.speed_at(time) == 0 and @contacts.any(contact => {
      contact.landed <= time < contact.lifted and contact.place == motion.place_at(time)
    }),
  }
}

pub fn Track.new(reach: Size) -> Track { Track { reach, contacts: [] } }

pub fn Track.add(edit self, contact: Contact) {
  proved require contact.landed < contact.lifted and is_within(contact, @reach)
  proved require every earlier in @contacts { earlier.lifted < contact.landed }
  claim @contacts == old @contacts + [contact] and @reach == old @reach

  @contacts.push(contact)
}

// How many times the hoof has landed by this time.
pub fn Track.landings_by(self, time: Int) -> Size {
  claim result <= @contacts.size
  claim every i in 0..@contacts.size { (@contacts[i].landed <= time) == (i < result) }

  @contacts.partition_point(contact => contact.landed <= time)
}

// Where the hoof is at the instant that this millisecond begins, which is what a pose shows. At the
// instant of a lift the toe is still on its print, or a player would move it off too soon. But the
// hoof is up for that millisecond, so to ask whether it's down, use `timeline.is_down`. The time
// has to be between the first landing and the last lift.
pub fn Track.footing(self, time: Int) -> Footing {
  claim every contact in @contacts {
    if contact.landed <= time <= contact.lifted { result == :planted(contact) }
  }

  claim if result is :planted(contact) {
    @contacts.has(contact) and contact.landed <= time <= contact.lifted
  }

  next = @landings_by(time)
  latest = @contacts[next - 1]
  if time <= latest.lifted { :planted(latest) } else { :swinging(latest, @contacts[next]) }
}
