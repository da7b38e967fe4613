// A store that trucks deliver to. A form shows the message that follows each `where`.
import json { Json }
import ./hours { Hours }

pub type StoreName = Text
  where not it.is_blank() and it.char_count() <= 40, "Enter a name of up to 40 characters."

pub type Phone = Text where it.char_count() <= 30, "Keep the number to 30 characters."
pub type Directions = Text where it.char_count() <= 200, "Keep the directions to 200 characters."
pub type UnloadingTime = Int where 1 <= it <= 240, "Enter 1 to 240 minutes."

// A new stop at this store starts out with its `hours` and `unloading`.
pub data Store {
  name: StoreName,
  hours: Hours,
  unloading: UnloadingTime = 20,
  phone: Phone = "",
  directions: Directions = "",
}

// A dispatcher sees and sets every field, so the page uses the same record that's saved.
pub Store is Json
