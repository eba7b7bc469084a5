// What the drives keep beside the pieces, so that the catalog can be made again. A record's file is
// its value in Stet's binary format, and then the SHA-256 of that.
import bytes { Bytes }
import sha256
import ./names { Capacity, DriveName, VideoId }
import ./video { Video }

pub const max_size = 2 << 20
const seal_size = 32

pub type Capacities = Map<DriveName, Capacity>

pub data DriveRecord { name: DriveName, capacity: Capacity }

// It has the capacities of all the video's drives, so that any one copy is enough.
pub data VideoRecord { id: VideoId, video: Video, capacities: Capacities }
  where video.layout.drives().all(drive => capacities.has(drive))

DriveRecord is Bytes
VideoRecord is Bytes

pub fn DriveRecord.encode(self) -> List<u8> { seal(bytes.encode(self)) }

pub fn VideoRecord.encode(self) -> List<u8> { seal(bytes.encode(self)) }

// Returns none if the file is damaged, cut short or another drive's.
pub fn DriveRecord.decode(file: [u8], name: DriveName) -> DriveRecord? {
  claim if result is some(found) { is_sealed(file) and found.name == name }

  found = try bytes.try_decode<DriveRecord>(try unseal(file))
  if found.name == name { found } else { none }
}

// Returns none if the file is damaged, cut short or another video's.
pub fn VideoRecord.decode(file: [u8], id: VideoId) -> VideoRecord? {
  claim if result is some(found) { is_sealed(file) and found.id == id }

  found = try bytes.try_decode<VideoRecord>(try unseal(file))
  if found.id == id { found } else { none }
}

spec fn is_sealed(file: [u8]) -> Bool {
  file.size >= 32 and sha256.sha256_of(file[..file.size - 32]) == file[file.size - 32..]
}

fn seal(body: [u8]) -> List<u8> { concat([body, sha256.sha256(body)]) }

fn unseal(file: [u8]) -> [u8]? {
  if file.size < seal_size { return none }
  body = file[..file.size - seal_size]
  if sha256.sha256(body) == file[body.size..] { body } else { none }
}
