// Everything that the server remembers, apart from the videos' bytes. Nothing here waits or touches
// a drive.
import server/rules
import server/saved_state
import server/store
import ./names { Capacity, DriveName }
import ./refusal { Refusal }

const max_drives = 100

pub data Drive { capacity: Capacity, used: Size = 0 } where used <= capacity

pub type Catalog {
  pub readonly drives: store.Table<DriveName, Drive> = store.Table(max_rows: max_drives),
}

pub Catalog is store.Tables

pub Catalog is saved_state.Stored {
  fn rules(_before: Catalog, _after: Catalog, edit _tx: saved_state.Tx) {}
}

pub const database = saved_state.Database<Catalog>.new()

// Makes an edit, and returns once it's on disk. If `apply` fails, nothing is saved.
pub fn change<T: Copy + Owned>(apply: pure fn(edit Catalog) -> T fails Refusal uses nothing) -> T {
  database.change(rules.no_caller(), (catalog, _) => apply(edit catalog))
}

// ## Drives

pub fn Catalog.check_new_drive(self, name: DriveName) {
  if @drives.has(name) { fail Refusal.exists }
  if @drives.size() >= max_drives { fail Refusal.too_many }
}

pub fn Catalog.add_drive(edit self, name: DriveName, capacity: Capacity) {
  @check_new_drive(name)
  @drives.insert(name, Drive { capacity })
}
