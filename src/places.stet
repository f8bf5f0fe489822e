// How an offline relative gets an account. Their helper names an address, and a different organizer
// lets in whoever joined at it.
import calls { Edit }
import server/account as sign_in
import server/backend { User }
import ./access
import ./state { State }

// It's blank if none has been named.
export query named_address(user: User, db: State, id: Text) -> Text {
  access.named_address(db, access.viewer_for(db, user), id)
}

// This never looks at who has the address, so the helper can't learn that.
export mutation name_address(user: User, edit db: State, id: Text, change: Edit<Text>) -> Text {
  address = change.over(access.named_address(db, access.viewer_for(db, user), id))
  if not address.is_empty() and not sign_in.is_email(address) {
    fail calls.invalid("Enter an email address, or leave this blank.")
  }

  db.name_address(id, address)
  address
}
