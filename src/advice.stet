// Decides which originals a phone can erase. That can't be undone, so the catalog's word isn't
// enough: each video is read back from the drives just before it's named.
import server/saved_state
import ./catalog { database }
import ./contents { is_content_of }
import ./labels
import ./names { Title, VideoId }
import ./reading
import ./recording

pub data Candidate { id: VideoId, size: Size, title: Title }

// Only `confirm` makes one.
pub check Safe { pub original: Candidate }

// The stored videos that a phone still has. The largest come first, so that there are as few as
// possible to erase.
pub fn candidates(phone: Str) -> List<Candidate> {
  state = database.state()
  found = state.originals.all().under(phone).to_list().filter_map((((_, id), original)) => {
    size = try state.videos.read(id, video => video.layout.shape.size)
    Candidate { id, size, title: original.title }
  })

  found.sorted_by(candidate => -candidate.size)
}

pub fn confirm(home: Path, candidate: Candidate) -> Safe? {
  // **Safe to delete.** Every piece of the video was read back without damage, and the catalog's
  // latest word on that layout is that it's protected.
  claim if succeeds and result is some(safe) {
    safe.original == candidate and any reading.find_damage(_, id, video) returned damage {
      id == candidate.id
        and damage.is_empty()
        and last catalog.Catalog.has_protected_layout(_, id, video.layout) returned true
    }
  }

  // That word came from the catalog as it was after the reading, and not from an earlier snapshot.
  claim if succeeds and result is not none {
    after reading.find_damage(_, id, video) returned _ {
      any saved_state.Database<catalog.Catalog>.state(_) returned state {
        state.has_protected_layout(id, video.layout)
      }
    }
  }

  // The catalog lags behind the drives, so each of the video's was also seen after the reading.
  claim if succeeds and result is not none {
    after reading.find_damage(_, _, video) returned _ {
      labels.all_have_labels(home, video.layout) returned true
    }
  }

  // So each piece that the catalog names was on its drive, with the bytes that it should have.
  claim if succeeds and result is not none {
    any catalog.Catalog.video(_, id) returned stored {
      id == candidate.id
        and last catalog.Catalog.has_protected_layout(_, id, stored.layout) returned true
        and every content: List<List<u8>> {
          if is_content_of(stored, content) and reading.met_no_collision(stored, content) {
            reading.was_read_whole(home, id, stored, content)
          }
        }
    }
  }

  // **The catalog could be lost too,** since the video's records were then found to be right.
  claim if succeeds and result is not none {
    after reading.find_damage(_, id, video) returned _ {
      recording.are_right(home, id, video) returned true
    }
  }

  // Nothing else holds the advice back.
  claim if succeeds and result is none {
    catalog.Catalog.has_protected_layout returned false
      or labels.all_have_labels returned false
      or recording.are_right returned false
      or any reading.find_damage(_, _, _) returned damage { not damage.is_empty() }
  }

  video = database.state().video(candidate.id)
  if not database.state().has_protected_layout(candidate.id, video.layout) { return none }
  if not reading.find_damage(home, candidate.id, video).is_empty()
      or not recording.are_right(home, candidate.id, video) {
    reading.report_damage(candidate.id)
    return none
  }

  // A drive may have failed while that was being read.
  if not labels.all_have_labels(home, video.layout) { return none }
  if not database.state().has_protected_layout(candidate.id, video.layout) { return none }
  Safe { original: candidate }
}
