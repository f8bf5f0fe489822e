// What makes a change to one row legitimate. `State.rules` asks these of every change, whichever
// mutation made it. A row is none before it's added, and after it's removed.
import ./person { Person }

pub data Caller { id: Text, is_organizer: Bool }

pub fn may_change_person(caller: Caller, id: Str, before: Person?, after: Person?) -> Bool {
  if caller.is_organizer { return true }
  standing = after?.standing else return false
  id == caller.id and standing == (before?.standing else :waiting)
}
