// The shelf in the browser's storage, in an area that outlasts a browser that's killed.
import storage
import ./shelf { Shelf, read_shelf, write_shelf }

const storage_key = "the-long-way-home-evenings"

// Once a slot fails to save, it shows what isn't in storage, and stops hearing other tabs. So the
// shelf is read through a slot that never saves.
live reader =
  storage.slot(storage_key, Shelf(), from_text: read_shelf, to_text: write_shelf, area: :unsent)

live writer =
  storage.slot(storage_key, Shelf(), from_text: read_shelf, to_text: write_shelf, area: :unsent)

pub live value = @reader.value

// Changes the shelf that's in storage now, and returns false if that couldn't be saved.
pub fn change(make_change: pure fn(edit Shelf)) -> Bool {
  @reader.read_again()
  var shelf = copy @reader.value
  make_change(edit shelf)
  @writer.set(shelf)
  @reader.read_again()
  not @writer.has_failed
}
