// What Vi does and says when a player puts a name right.
import ./answers
import ./remark { Someone }
import ./teller { Teller }

pub fn put_right(edit teller: Teller, someone: Someone, name: Str) -> Text {
  id = answers.person_meant(teller, someone)
  if teller.evening.is_in_the_room(id) or not teller.evening.pictured.has(id) {
    return "I only put names to faces, dear."
  }

  if teller.evening.cast.find(name) is some(bearer) {
    if bearer == id { return "Quite right." }
    return "I have somebody else down as {teller.name(bearer)}, dear."
  }

  mistake = teller.name(id)
  teller.inherit(teller.evening.put_right(id, name))
  "{teller.name(id)}, of course. I can't think why I said {mistake}."
}
