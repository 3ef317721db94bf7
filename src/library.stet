// The songs of the station's library, which are remembered once they've been fetched or skipped.
import lru
import rate_limit
import web
import ./catalog { Catalog }
import ./library_server { LibraryFailure, LibraryServer }
import ./skip_reason { SkipReason }
import ./song_record { is_record_of, is_true_of }
import ./songs { Song }
import ./sound_codes { Codebook }

// A song that has been forgotten is fetched again, so this only bounds the memory that's used.
const default_cache_size = 100_000

pub type Library {
  pub readonly server: LibraryServer,
  pub readonly codebook: Codebook,
  seen: lru.Lru<Text, Frozen<Song>>,
  pub readonly skipped: Map<Text, SkipReason> = Map(),  // the songs that can't be used, by id
}
  claim lru.is_well_formed(@seen)
  claim every entry in @seen.entries {
    entry.value.id == entry.key and entry.value.is_coded_by(@codebook)
  }
  claim every method { identical(@server.api, old @server.api) }

pub fn Library.new(
  site: web.Site,
  request_limit: rate_limit.WindowLimit,
  codebook: Codebook,
  cache_size: Int = default_cache_size,
) -> Library {
  claim identical(result.codebook, codebook) and result.skipped.is_empty()
  claim result.server.api.max_rate == request_limit

  Library {
    server: LibraryServer(site, request_limit),
    codebook,
    seen: lru.Lru.new(max_entries: cache_size, max_weight: 0),
  }
}

// Each list is only needed once, so it isn't remembered.
pub fn Library.song_ids(edit self, category: Str) -> List<Text> { @server.song_ids(category) }

pub Library is Catalog {
  spec fn codes(self) -> Codebook { @codebook }
  spec fn has_skipped(self, id: Str) -> Bool { @skipped.has(id) }
  fn look_up(edit self, id: Str) -> Frozen<Song>? fails LibraryFailure { @song(id) }
}

// Returns none for a song that can't be used, and notes why in `skipped`.
pub fn Library.song(edit self, id: Str) -> Frozen<Song>? {
  claim identical(@codebook, old @codebook)
  claim if succeeds and result is some(song) { song.id == id and song.is_coded_by(@codebook) }
  claim if succeeds and result is none { @skipped.has(id) }
  claim every other, _ in old @skipped { @skipped.has(other) }
  claim every other, noted in @skipped {
    (old @skipped).get(other) == noted
      or other == id
        and any Library.fetch_song(_, asked) failed SkipReason(reason) {
          asked == id and reason == noted
        }
  }

  if @seen.get(id) is some(song) { return song }
  if @skipped.has(id) { return none }

  song = Frozen.of(@fetch_song(id)) catch SkipReason(reason) {
    @skipped[id] = reason
    return none
  }

  _ = @seen.put(id, song, weight: 0)
  song
}

// Returns the id of one of the usable songs that are remembered.
pub fn Library.remembered_id(self) -> Text? { @seen.entries.first()?.key }

// Asks the server, whatever is remembered, and fails with the reason if the song can't be used.
pub fn Library.fetch_song(edit self, id: Str) -> Song {
  claim before LibraryServer.fetch_record(_, asked) { asked == id }
  claim if succeeds { result.id == id and result.is_coded_by(@codebook) }

  // Its artist and its sound code are the ones that the server sent.
  claim if succeeds {
    last LibraryServer.fetch_record returned sent and is_record_of(sent, result)
  }

  // The reason for a skip is the request's, or is true of the record.
  claim if fails SkipReason(reason) {
    (any LibraryServer.fetch_record failed SkipReason(given) { given == reason })
      or any LibraryServer.fetch_record returned sent { is_true_of(reason, sent, @codebook) }
  }

  // Nothing that's in a record's fields can stop the run.
  claim if fails LibraryFailure(_) { LibraryServer.fetch_record failed LibraryFailure }

  @server.fetch_record(id).song(id, @codebook)
}
