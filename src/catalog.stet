// Everything that the server remembers, apart from the videos' bytes. Nothing here waits or touches
// a drive.
import sha256 { Sha256 }
import server/rules
import server/saved_state
import server/store
import ./layout { Health, Layout, Spot }
import ./names { Capacity, DriveName, Title, VideoId }
import ./planner { Rooms }
import ./refusal { Refusal }
import ./shape { PieceSize, Shape }
import ./video { Video }

const max_drives = 100
const max_uploads = 10_000
const upload_patience = 24h * 30
const patrol_interval = 24h * 30

pub type DriveStatus =
  | working
  | missing  // Its label can't be read. It's working again as soon as that can.
  | failed   // The admin says so. It's never read or written, whatever is in its folder.

pub data Drive { capacity: Capacity, used: Size = 0, status: DriveStatus = :working }
  where used <= capacity

// A video whose pieces are in the inbox, or still on their way.
pub data Upload {
  title: Title,
  shape: Shape,
  ticket: Int,  // names its folder in the inbox, and is never used again
  received: Size = 0,
  hash_state: [u8; 106],  // the SHA-256 of the pieces so far
  touched: Moment,        // when it began, or last got a piece
}

pub fn Upload.is_complete(self) -> Bool { @received == @shape.piece_count() }

pub fn Upload.is_abandoned(self, now: Moment) -> Bool {
  not @is_complete() and now - @touched >= upload_patience
}

// A phone's own copy of a video.
pub data Original { title: Title }

pub type OriginalKey = (Text, VideoId)  // the phone and the video
pub data OriginalIndexes { video: store.Index<VideoId> }

pub OriginalIndexes is store.Indexes<OriginalKey, Original> {
  fn add_keys(edit self, key: OriginalKey, _original: Original) { @video.add(key.1) }
}

// A video in which a request found a bad piece or record, and which the keeper has yet to check.
pub data Suspect {}

// A record that the drives may have, of a layout that the catalog hasn't taken. The video's own
// records have to be given a higher edition.
pub data Rival { edition: Int }

pub type Catalog {
  pub readonly drives: store.Table<DriveName, Drive> = store.Table(max_rows: max_drives),
  pub readonly uploads: store.Table<VideoId, Upload> = store.Table(max_rows: max_uploads),
  pub readonly videos: store.Table<VideoId, Video> = store.Table(),
  pub readonly suspects: store.Table<VideoId, Suspect> = store.Table(),
  pub readonly rivals: store.Table<VideoId, Rival> = store.Table(),
  pub readonly originals: store.Table<OriginalKey, Original, store.InMemory, OriginalIndexes> =
    store.Table(),
  pub readonly wakeups: Int = 0,              // goes up whenever the keeper has something new to do
  patrol_began: Moment? = none,               // none if a patrol is owed
  pub readonly patrol_next: VideoId? = none,  // none between patrols
  last_ticket: Int = 0,
  last_dropped: Int? = none,  // the ticket that the admin dropped last, which `rules` has to see
  recuts: Int = 0,            // how often RECOVER has changed a video's piece size, likewise
}

pub Catalog is store.Tables

pub Catalog is saved_state.Stored {
  fn rules(before: Catalog, after: Catalog, edit tx: saved_state.Tx) {
    none_dropped = after.videos.all_changes(before.videos, (_, _, video) => video is not none)
    kept = tx.keeps_rule("a stored video is never dropped", none_dropped)
    proved require kept

    // Its layout may change, but it's always the same bytes. Only RECOVER may find them cut
    // another way.
    none_altered = after.videos.all_changes(
      before.videos,
      (_, earlier, later) => match (earlier, later) {
        (some(was), some(video)) => (was.checksums == video.checksums
            and was.layout.shape == video.layout.shape)
          or (after.recuts > before.recuts and was.layout.shape.size == video.layout.shape.size)
        else => true
      },
    )

    kept_bytes = tx.keeps_rule("a stored video keeps its size and checksums", none_altered)
    proved require kept_bytes

    // Otherwise a lost video that's uploaded again would put other bytes under its files' names.
    cut_alike = after.uploads.all_changes(before.uploads, (id, was, upload) => {
      shape = upload?.shape else return true
      known = was?.shape else before.videos.read(id, video => video.layout.shape) else return true
      shape == known
    })

    kept_shape = tx.keeps_rule("a video is always cut the same way", cut_alike)
    proved require kept_shape

    // **An upload's count of pieces never falls,** unless it starts over or may be dropped.
    goes_on = after.uploads.all_changes(
      before.uploads,
      (id, earlier, later) => match (earlier, later) {
        (some(was), some(upload)) =>
          follows(was, upload) or (has_reached_the_end(was) and is_fresh(upload, before, after))
        (none, some(upload)) => is_fresh(upload, before, after)
        (some(was), none) => after.videos.has(id)
          or may_drop(was, id, after, tx.now)
          or is_dropped_by_admin(was, after)
        (none, none) => true
      },
    )

    kept_progress = tx.keeps_rule("an upload keeps the pieces that were confirmed", goes_on)
    proved require kept_progress

    kept_tickets =
      tx.keeps_rule("a ticket is never used again", after.last_ticket >= before.last_ticket)
    proved require kept_tickets

    // **A drive's `used` is the sum of the pieces on it.** Nothing tests that as the server runs.
    if not tx.skips_proof {
      proved require if before.adds_up() { after.adds_up() }
    }
  }
}

spec fn Catalog.adds_up(self) -> Bool {
  every name: DriveName {
    @used(name) == @videos.sum(video => video.layout.bytes_on(name))
  }
}

spec fn Catalog.used(self, name: DriveName) -> Int { @drives.row(name)?.used else 0 }

pub proof fn a_new_catalog_adds_up() { claim Catalog {}.adds_up() }

fn follows(was: Upload, upload: Upload) -> Bool {
  upload.ticket == was.ticket and 0 <= upload.received - was.received <= 1
}

// An upload can only be found wrong as its last piece comes, or afterward.
fn has_reached_the_end(upload: Upload) -> Bool { upload.received >= upload.shape.piece_count() - 1 }

fn is_fresh(upload: Upload, before: Catalog, after: Catalog) -> Bool {
  upload.received == 0 and before.last_ticket < upload.ticket <= after.last_ticket
}

// This says it apart from `is_abandoned`, so that a slip there is caught.
fn may_drop(upload: Upload, id: VideoId, after: Catalog, now: Moment) -> Bool {
  upload.received != upload.shape.piece_count()
    and (now - upload.touched >= 720h or after.originals.count_by(it => it.video, id) == 0)
}

fn is_dropped_by_admin(upload: Upload, after: Catalog) -> Bool {
  upload.received != upload.shape.piece_count() and after.last_dropped == upload.ticket
}

pub const database = saved_state.Database<Catalog>.new()

// Makes an edit, and returns once it's on disk. If `apply` fails, nothing is saved. Its second
// argument is the time. On a full disk, a small edit may use the store's reserve, unless it's
// taking in an upload.
pub fn change<T: Copy + Owned>(
  apply: pure fn(edit Catalog, Moment) -> T fails Refusal uses nothing,
  is_intake: Bool = false,
) -> T {
  database.change(rules.no_caller(), (catalog, tx) => {
    if not is_intake { tx.allow_when_full() }
    apply(edit catalog, tx.now)
  })
}

pub fn Catalog.wake_keeper(edit self) { @wakeups += 1 }

// ## Drives

pub fn Catalog.check_new_drive(self, name: DriveName) {
  if @drives.has(name) { fail Refusal.exists }
  if @drives.size() >= max_drives { fail Refusal.too_many }
}

pub fn Catalog.add_drive(edit self, name: DriveName, capacity: Capacity) {
  @check_new_drive(name)
  @drives.insert(name, Drive { capacity })
  @wake_keeper()
}

pub fn Catalog.drive(self, name: DriveName) -> Drive { @drives.get(name) else fail Refusal.missing }

pub fn Catalog.capacity(self, name: DriveName) -> Capacity { @drive(name).capacity }

pub fn Catalog.room(self, name: DriveName) -> Int {
  claim if @drives.row(name) is some(drive) { succeeds and result == drive.capacity - drive.used }

  @capacity(name) - @drive(name).used
}

pub fn Catalog.set_drive_status(edit self, name: DriveName, status: DriveStatus) {
  @drives.put(name, Drive { ..@drive(name), status })

  // A drive that comes back may have lost pieces, or have some that were rebuilt elsewhere.
  if status is :working { @owe_patrol() } else { @wake_keeper() }
}

// The status that a drive should have, after a look for its label.
pub fn DriveStatus.after_probe(self, has_label: Bool) -> DriveStatus {
  if self is :failed { :failed } else if has_label { :working } else { :missing }
}

pub fn Catalog.is_working(self, name: DriveName) -> Bool {
  claim result == (@drives.row(name) is some(drive) and drive.status is :working)

  @drives.get(name)?.status == :working
}

pub fn Catalog.is_out_of_use(self, name: DriveName) -> Bool {
  claim result == (@drives.row(name) is some(drive) and drive.status is not :working)

  @drives.has(name) and not @is_working(name)
}

pub fn Catalog.working_drives(self) -> Set<DriveName> {
  claim every name: DriveName {
    result.has(name) == (@drives.row(name) is some(drive) and drive.status is :working)
  }

  Set.of(@drives.all().keys().filter(name => @is_working(name)))
}

pub fn Catalog.rooms(self) -> Rooms {
  claim every name, room in result {
    @drives.row(name) is some(drive)
      and drive.status is :working
      and room == drive.capacity - drive.used
  }

  var rooms = Rooms()
  for (name, drive) in @drives.all().to_list() {
    if drive.status is :working { rooms[name] = drive.capacity - drive.used }
  }

  rooms
}

// ## Uploads

// `next` is the piece that the server wants next, or the number of pieces if it has them all.
pub data Progress { shape: Shape, next: Size }

pub fn Catalog.progress(self, id: VideoId) -> Progress? {
  claim if @uploads.row(id) is some(upload) {
    result == Progress { shape: upload.shape, next: upload.received }
  }

  if @uploads.get(id) is some(upload) {
    return Progress { shape: upload.shape, next: upload.received }
  }

  shape = try @videos.read(id, video => video.layout.shape)
  Progress { shape, next: shape.piece_count() }
}

pub fn Catalog.open_tickets(self) -> List<Int> {
  claim every id: VideoId {
    if @uploads.row(id) is some(upload) { result.has(upload.ticket) }
  }

  @uploads.all().values().map(upload => upload.ticket)
}

// Notes that a phone has a video, and opens an upload unless some phone has done so already.
// A video that has been lost can be uploaded again.
pub fn Catalog.offer(
  edit self,
  phone: Str,
  id: VideoId,
  title: Title,
  size: Int,
  piece_size: PieceSize,
  now: Moment,
) -> Progress {
  // **An upload goes on from the last piece that was counted.**
  claim if (old @uploads).row(id) is some(upload) and upload.shape.size == size {
    succeeds and result == Progress { shape: upload.shape, next: upload.received }
  }

  claim if (old @uploads).row(id) is not none { identical(@uploads, old @uploads) }

  @originals.put((phone, id), Original { title })
  known = @progress(id)
  if known is some(progress) {
    if progress.shape.size != size { fail Refusal.size }
    if @uploads.has(id) or @health(id) != :lost { return progress }
  }

  // A video is always cut the same way, so that a file's name always stands for the same bytes.
  shape = known?.shape else Shape.cut(size, piece_size) else fail Refusal.too_large
  if @uploads.size() >= max_uploads { fail Refusal.too_many }

  promised = @uploads.all().values().sum(upload => Int(upload.shape.size))
  if promised + size > planner.protectable_bytes(@rooms()) { fail Refusal.full }

  @start_upload(id, title, shape, now)
  Progress { shape, next: 0 }
}

// Notes that a phone no longer has a video. If that leaves nobody to finish its upload, the upload
// is dropped, and its room is free again.
pub fn Catalog.forget_original(edit self, phone: Str, id: VideoId) {
  claim identical(@uploads, old @uploads)
    or (@uploads.differs_only_at(old @uploads, id)
      and (old @uploads).row(id) is some(upload)
      and may_drop(upload, id, self, upload.touched))

  @originals.remove((phone, id))
  is_unfinished = @uploads.get(id) is some(upload) and not upload.is_complete()
  if is_unfinished and @originals.count_by(it => it.video, id) == 0 {
    @uploads.remove(id)
    @wake_keeper()
  }
}

fn Catalog.start_upload(edit self, id: VideoId, title: Title, shape: Shape, now: Moment) {
  @last_ticket += 1
  @uploads.put(id, Upload {
    title,
    shape,
    ticket: @last_ticket,
    hash_state: Sha256().save_state(),
    touched: now,
  })
}

// Returns an upload, unless it has been dropped or has started over since `ticket` was read.
fn Catalog.same_upload(self, id: VideoId, ticket: Int) -> Upload {
  upload = @uploads.get(id) else fail Refusal.missing
  if upload.ticket != ticket { fail Refusal.busy }
  upload
}

// Counts a piece that's now in the inbox. `hash` has had that piece added.
pub fn Catalog.record_piece(
  edit self,
  id: VideoId,
  ticket: Int,
  index: Size,
  hash: Sha256,
  now: Moment,
) {
  claim succeeds
    == ((old @uploads).row(id) is some(was) and was.ticket == ticket and was.received == index)
  claim if succeeds {
    @uploads.row(id) is some(upload) and upload.received == index + 1 and upload.touched == now
  }

  upload = @same_upload(id, ticket)
  if index != upload.received { fail Refusal.busy }
  @uploads.put(id, Upload {
    ..upload,
    received: index + 1,
    hash_state: hash.save_state(),
    touched: now,
  })

  if index + 1 == upload.shape.piece_count() { @wake_keeper() }
}

pub fn Catalog.restart_upload(edit self, id: VideoId, ticket: Int, now: Moment) {
  upload = @same_upload(id, ticket)
  if upload.received + 1 < upload.shape.piece_count() {
    panic("only a whole upload is found wrong")
  }

  @start_upload(id, upload.title, upload.shape, now)
}

// Frees the room that was promised to uploads which no phone has gone on with.
pub fn Catalog.drop_abandoned(edit self, now: Moment) {
  claim every id: VideoId {
    @uploads.row(id) == (old @uploads).row(id)
      or (@uploads.row(id) is none
        and (old @uploads).row(id) is some(upload)
        and upload.is_abandoned(now))
  }

  for (id, upload) in @uploads.all().to_list() {
    if upload.is_abandoned(now) { @uploads.remove(id) }
  }
}

// Ends an unfinished upload, at the admin's word.
pub fn Catalog.drop_upload(edit self, id: VideoId) {
  // **It never harms a stored video, or an upload that has its last piece.**
  claim succeeds
    == ((old @uploads).row(id) is some(was) and was.received != was.shape.piece_count())
  claim if succeeds {
    @uploads.row(id) is none and @uploads.differs_only_at(old @uploads, id)
  } else {
    identical(self, old self)
  }

  claim identical(self, Catalog {
    ..old self,
    uploads: @uploads,
    last_dropped: @last_dropped,
    wakeups: @wakeups,
  })

  upload = @uploads.get(id)
    else fail if @videos.has(id) { Refusal.complete } else { Refusal.missing }
  if upload.is_complete() { fail Refusal.complete }
  @uploads.remove(id)
  @last_dropped = upload.ticket
  @wake_keeper()
}

// ## Videos

pub fn Catalog.video(self, id: VideoId) -> Video {
  claim if @videos.row(id) is some(stored) { succeeds and identical(result, stored) } else { fails }

  @videos.get(id) else fail if @uploads.has(id) { Refusal.not_yet } else { Refusal.missing }
}

// Looks at a video that's known to be stored, without copying it.
pub fn Catalog.read_stored<R: Owned>(self, id: VideoId, look: fn(Video) -> R) -> R {
  @videos.read(id, look) else panic("a stored video is never dropped")
}

pub fn Catalog.stored_video(self, id: VideoId) -> Video { @read_stored(id, video => copy video) }

pub fn Catalog.health(self, id: VideoId) -> Health? {
  working = @working_drives()
  @videos.read(id, video => video.layout.health(working))
}

// Whether this is a video's layout now, and would outlast any one drive.
pub fn Catalog.has_protected_layout(self, id: VideoId, layout: Layout) -> Bool {
  // **A failed drive suspends the advice** for every video that has a piece on it, and no others.
  claim result
    == (@videos.row(id) is some(video) and video.layout == layout and every group in layout.groups {
      every piece in group.pieces {
        not piece.is_damaged
          and @drives.row(piece.drive) is some(drive)
          and drive.status is :working
      }
    })

  video = @videos.get(id) else return false
  video.layout == layout and layout.health(@working_drives()) is :protected
}

pub type Stage =
  | uploading
  | waiting  // Every piece is in the inbox.
  | stored(Health)

pub data Summary { stage: Stage, shape: Shape, title: Title }

pub fn Catalog.summary(self, id: VideoId) -> Summary? {
  if @uploads.get(id) is some(upload) {
    stage: Stage = if upload.is_complete() { :waiting } else { :uploading }
    return Summary { stage, shape: upload.shape, title: upload.title }
  }

  working = @working_drives()
  @videos.read(id, video => Summary {
    stage: :stored(video.layout.health(working)),
    shape: video.layout.shape,
    title: video.title,
  })
}

// Whether STATUS calls a video protected. It doesn't while the video is being uploaded again.
pub fn Catalog.is_listed_as_protected(self, id: VideoId) -> Bool {
  @summary(id)?.stage == Stage.stored(:protected)
}

pub fn Catalog.videos_on(self, drive: DriveName) -> List<VideoId> {
  @videos.all()
    .keys()
    .filter(id => @videos.read(id, video => video.layout.drives().has(drive)) == true)
}

// The videos that are stored, and then the ones that aren't yet.
pub fn Catalog.all_ids(self) -> List<VideoId> {
  @videos.all().keys() + @uploads.all().keys().filter(id => not @videos.has(id))
}

// Records a video whose pieces have all been read back from the drives.
pub fn Catalog.put_video(edit self, id: VideoId, video: Video) {
  if @videos.get(id) is some(replaced) {
    if replaced.checksums != video.checksums or replaced.layout.shape != video.layout.shape {
      panic("one id always stands for the same pieces")
    }

    @charge(replaced.layout, -1)
  }

  @charge(video.layout, 1)
  @videos.put(id, video)
  @uploads.remove(id)
  @rivals.remove(id)
}

fn Catalog.charge(edit self, layout: Layout, sign: Int) {
  require sign == 1 or sign == -1
  claim identical(self, Catalog { ..old self, drives: @drives })
  claim every name: DriveName {
    @used(name) == (old self).used(name) + sign * layout.bytes_on(name)
  }

  usage = layout.usage()
  for name, bytes in usage {
    invariant every other: DriveName {
      @used(other)
        == (old self).used(other) + if _rest.has(other) { 0 } else { sign * layout.bytes_on(other) }
    }

    drive = @drives.get(name) else panic("a drive is never removed")
    @drives.put(name, Drive { ..drive, used: drive.used + sign * bytes })
  }
}

// ## Editions

pub fn Catalog.never_recorded(self) -> List<VideoId> {
  @videos.all().keys().filter(id => @videos.read(id, video => video.edition) == 0)
}

// The highest edition of a video that this catalog knows of.
pub fn Catalog.last_edition(self, id: VideoId) -> Int {
  max(@videos.read(id, video => video.edition) else 0, @rivals.get(id)?.edition else 0)
}

pub fn Catalog.has_rival(self, id: VideoId) -> Bool {
  rival = @rivals.get(id) else return false
  @videos.read(id, video => video.edition < rival.edition) == true
}

// Numbers a new layout, which is a rival until it's saved. `seen` is the highest edition on the
// drives. The clock only matters against a record that neither the catalog nor those drives know
// of.
pub fn Catalog.issue_edition(edit self, id: VideoId, seen: Int, now: Moment) -> Int {
  // **It's later than every edition that's known, whatever the clock says.**
  claim result > seen
  claim if @videos.row(id) is some(video) { result > video.edition }
  claim if (old @rivals).row(id) is some(rival) { result > rival.edition }

  edition = max(max(@last_edition(id), seen) + 1, now.ms())
  @rivals.put(id, Rival { edition })
  edition
}

// Notes that a stored video's records have been given this edition.
pub fn Catalog.set_edition(edit self, id: VideoId, edition: Int) {
  video = @stored_video(id)
  @videos.put(id, Video { ..video, edition })
  @rivals.remove(id)
}

// ## Recovery

// Adds those of these drives that the catalog lacks.
pub fn Catalog.recover_drives(edit self, found: Map<DriveName, Drive>) {
  for name, drive in found {
    if @drives.has(name) { continue }
    @check_new_drive(name)
    @drives.insert(name, Drive { capacity: drive.capacity, status: drive.status })
    @owe_patrol()
  }
}

// Takes these videos as their records have them, but for any that has an open upload, and returns
// those that it took. `earlier` has the drives as they were before the first batch.
pub fn Catalog.recover_videos(
  edit self,
  batch: [(VideoId, Video)],
  earlier: Map<DriveName, Drive>,
) -> Set<VideoId> {
  // **It touches no upload,** and no video but those that it reports.
  claim @is_recovered_from(old self)
  claim every id: VideoId {
    if result.has(id) { @uploads.row(id) is none } else { @videos.row(id) == (old @videos).row(id) }
  }

  var taken = Set<VideoId>()
  for (id, video) in batch {
    if @uploads.has(id) { continue }
    @recover_video(id, video)
    taken.add(id)
  }

  @put_back_capacities(earlier)
  @owe_patrol()
  taken
}

spec fn Catalog.is_recovered_from(self, before: Catalog) -> Bool {
  identical(@uploads, before.uploads)
    and @last_ticket == before.last_ticket
    and @recuts >= before.recuts
    and (if before.adds_up() { @adds_up() })
    and every id: VideoId {
      if before.videos.row(id) is some(was) {
        @videos.row(id) is some(video)
          and video.layout.shape.size == was.layout.shape.size
          and (@recuts > before.recuts
            or (video.checksums == was.checksums and video.layout.shape == was.layout.shape))
      }
    }
}

fn Catalog.recover_video(edit self, id: VideoId, video: Video) {
  claim @is_recovered_from(old self) and @videos.differs_only_at(old @videos, id)

  if @videos.get(id) is some(replaced) {
    (was, now) = (replaced.layout.shape, video.layout.shape)
    if was.size != now.size or (was == now and replaced.checksums != video.checksums) {
      panic("one id always stands for the same bytes")
    }

    if was != now { @recuts += 1 }
    @charge(replaced.layout, -1)
  }

  @raise_capacities(video.layout)
  @charge(video.layout, 1)
  @videos.put(id, video)
}

// The pieces are on the drives already, so those must be large enough.
fn Catalog.raise_capacities(edit self, layout: Layout) {
  claim @differs_only_in_capacities(old self)

  for name, bytes in layout.usage() {
    drive = @drives.get(name) else panic("a video's drives are recovered first")
    @drives.put(name, Drive { ..drive, capacity: max(drive.capacity, drive.used + bytes) })
  }
}

spec fn Catalog.differs_only_in_capacities(self, before: Catalog) -> Bool {
  identical(self, Catalog { ..before, drives: @drives }) and every name: DriveName {
    @used(name) == before.used(name)
      and @drives.row(name)?.status == before.drives.row(name)?.status
  }
}

// One video may have been put on a drive before another was moved off it, so its capacity may have
// been raised for nothing.
fn Catalog.put_back_capacities(edit self, earlier: Map<DriveName, Drive>) {
  claim @differs_only_in_capacities(old self)

  for name, was in earlier {
    drive = @drives.get(name) else panic("a drive is never removed")
    @drives.put(name, Drive { ..drive, capacity: max(was.capacity, drive.used) })
  }
}

// Keeps a stored video where it is, against a record of this edition. The keeper reads the video,
// and then gives it records that win.
pub fn Catalog.note_rival(edit self, id: VideoId, edition: Int) {
  @rivals.put(id, Rival { edition: max(@last_edition(id), edition) })
  @suspect(id)
}

// ## Damage

pub fn Catalog.suspect(edit self, id: VideoId) {
  @suspects.put(id, Suspect {})
  @wake_keeper()
}

// Records what the keeper found when it read a whole video.
pub fn Catalog.record_check(edit self, id: VideoId, damage: [Spot]) {
  // A video that reads back whole has no upload. One that doesn't may need its second upload.
  claim if succeeds and damage.is_empty() {
    @uploads.row(id) is none and @uploads.differs_only_at(old @uploads, id)
  } else {
    identical(@uploads, old @uploads)
  }

  @suspects.remove(id)
  video = @stored_video(id)
  if damage.is_empty() { @uploads.remove(id) }

  var layout = copy video.layout
  layout.mark_damage(damage, @working_drives())
  if layout != video.layout {
    @videos.put(id, Video { ..video, layout })
    @wake_keeper()
  }
}

// ## Patrols
// A patrol checks every video in turn. Once the originals are erased, nothing else might read them
// for years.

pub fn Catalog.is_patrol_due(self, now: Moment) -> Bool {
  if @patrol_next is not none { return false }
  began = @patrol_began else return true

  // If the clock was wrong at the last one, waiting for it to catch up could take years.
  now < began or now - began >= patrol_interval
}

fn Catalog.owe_patrol(edit self) {
  @patrol_began = none
  @wake_keeper()
}

pub fn Catalog.begin_patrol(edit self, now: Moment) {
  @patrol_began = now
  @patrol_next = @videos.all().limit(1).keys().first()
}

pub fn Catalog.patrol_past(edit self, id: VideoId) {
  @patrol_next = @videos.all().after(id).limit(1).keys().first()
}
