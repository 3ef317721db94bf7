// The station's library server, and what's remembered of its songs.
import json { Json }
import lru
import rate_limit
import web { Http }
import ./catalog { Catalog }
import ./pacer { Pacer }
import ./skip_reason { SkipReason }
import ./song_record { Metadata, has_fields, is_record_of, is_true_of }
import ./songs { Song }
import ./sound_codes { Codebook }

// A song that has been forgotten is fetched again, so this only bounds the memory that's used.
const default_cache_size = 100_000

pub type Library {
  api: web.Client,
  pacer: Pacer,
  pub readonly codebook: Codebook,
  seen: lru.Lru<Text, Frozen<Song>>,
  pub readonly skipped: Map<Text, SkipReason> = Map(),  // the songs that can't be used, by id
}
  claim lru.is_well_formed(@seen)
  claim every entry in @seen.entries {
    entry.value.id == entry.key and entry.value.is_coded_by(@codebook)
  }
  claim @api.max_rate == @pacer.limit
  claim every method { identical(@api, old @api) }

// The server's trouble that stops a run at once. A `problem` is in the HTTP client's words.
pub type LibraryFailure =
  | cannot_list(category: Text, problem: Text)
  | cannot_fetch(id: Text, problem: Text)
  | no_metadata(id: Text)

data Listing is Json { songs: List<Text> }

pub fn Library.new(
  site: web.Site,
  request_limit: rate_limit.WindowLimit,
  codebook: Codebook,
  cache_size: Int = default_cache_size,
) -> Library {
  claim identical(result.codebook, codebook) and result.skipped.is_empty()
  claim result.api.max_rate == request_limit

  // Every request only reads, so it's safe to send again. Giving up loses the whole run, so only
  // the number of tries ends them. By default the client would also give up on a long Retry-After,
  // or on a server that often needs a second try.
  retry = web.Retry {
    max_attempts: 5,
    first_delay: 1s,
    max_delay: 8s,
    time_limit: forever,
    budget: false,
  }

  // The pacer keeps to the limit. `max_rate` counts from the start of a try, so it isn't enough,
  // but it adds a margin for a server whose clock runs slow, and a pause after a 429.
  Library {
    api: web.Client { site, retry, max_rate: request_limit },
    pacer: Pacer(request_limit),
    codebook,
    seen: lru.Lru.new(max_entries: cache_size, max_weight: 0),
  }
}

// Asks as `get_json` does, but leaves the body unread, so that bad UTF-8 can be told from bad JSON.
fn Library.get(edit self, path: Url) -> web.Response {
  claim before web.Client.request(client, _, _) { client.max_rate == old @pacer.limit }

  request = web.Request {
    headers: [("accept", "application/json")],
    decompress: true,
    allow_close_delimited: true,
  }

  with Http = edit @pacer { @api.request(path, request) }
}

// Returns the ids of a category's songs, each once, in the server's order.
pub fn Library.song_ids(edit self, category: Str) -> List<Text> {
  claim before web.Response.parse_json<Listing>(parsed) {
    last web.Client.request returned reply and identical(parsed, reply)
  }

  claim if succeeds {
    last web.Response.parse_json<Listing> returned sent
      and every id: Text { result.has(id) == sent.songs.has(id) }
  }

  listing = (@get("/songs?category={category}").parse_json<Listing>()) catch e {
    fail LibraryFailure.cannot_list(category, e.operator_message())
  }

  Set.of(listing.songs).keys()
}

pub Library is Catalog {
  spec fn codes(self) -> Codebook { @codebook }
  spec fn has_skipped(self, id: Str) -> Bool { @skipped.has(id) }
  fn look_up(edit self, id: Str) -> Frozen<Song>? fails LibraryFailure { @song(id) }
}

// Returns none for a song that can't be used, and notes why in `skipped`.
pub fn Library.song(edit self, id: Str) -> Frozen<Song>? {
  claim identical(@codebook, old @codebook)
  claim if succeeds and result is some(song) { song.id == id and song.is_coded_by(@codebook) }
  claim if succeeds and result is none { @skipped.has(id) }
  claim every other, _ in old @skipped { @skipped.has(other) }
  claim every other, noted in @skipped {
    (old @skipped).get(other) == noted
      or other == id
        and any Library.fetch_song(_, asked) failed SkipReason(reason) {
          asked == id and reason == noted
        }
  }

  if @seen.get(id) is some(song) { return song }
  if @skipped.has(id) { return none }

  song = Frozen.of(@fetch_song(id)) catch SkipReason(reason) {
    @skipped[id] = reason
    return none
  }

  _ = @seen.put(id, song, weight: 0)
  song
}

// Returns the id of one of the usable songs that are remembered.
pub fn Library.remembered_id(self) -> Text? { @seen.entries.first()?.key }

// Only a 403, a 404 or a 410 says that the song can't be had. Skipping songs while the server is in
// trouble would give a log that blames the rules for its empty slots.
pub fn Library.fetch_song(edit self, id: Str) -> Song {
  claim before web.Client.request(_, _, _) { can_go_in_request(id) }
  claim before web.Response.parse_json<Metadata>(parsed) {
    last web.Client.request returned reply and identical(parsed, reply)
  }

  claim if succeeds { result.id == id and result.is_coded_by(@codebook) }

  // Its artist and its sound code are the ones that the server sent.
  claim if succeeds {
    last web.Response.parse_json<Metadata> returned sent and is_record_of(sent, result)
  }

  // A song is only skipped for its id or what the server said of it, and never because the server
  // was down. The reason that's given is true.
  claim if fails SkipReason(reason) {
    match reason {
      :unusable_id => not can_go_in_request(id)
      :not_found => any web.Client.request failed e { e.cause is :missing }
      :refused => any web.Client.request failed e { e.code == "403" }
      :not_utf8 => any web.Client.request returned reply { reply.body.utf8() is none }
      else => any web.Response.parse_json<Metadata> returned sent {
        is_true_of(reason, sent, @codebook)
      }
    }
  }

  // Nothing that's in a record's fields can stop the run, and nor can its encoding or a 403.
  claim if fails LibraryFailure(_) {
    (any web.Client.request failed e { e.cause is not :missing and e.code != "403" })
      or (web.Response.parse_json<Metadata> failed _
        and any web.Client.request returned reply { reply.body.utf8() is not none })
      or any web.Response.parse_json<Metadata> returned sent { not has_fields(sent) }
  }

  if not can_go_in_request(id) { fail SkipReason.unusable_id }

  response = @get("/songs/{id}") catch e {
    if e.cause is :missing { fail SkipReason.not_found }
    if e.code == "403" { fail SkipReason.refused }
    fail LibraryFailure.cannot_fetch(id, e.operator_message())
  }

  if response.body.utf8() is none { fail SkipReason.not_utf8 }
  metadata = response.parse_json<Metadata>() catch e {
    fail LibraryFailure.cannot_fetch(id, e.operator_message())
  }

  // Some servers report their trouble with a 200 and an object such as {"error": "…"}.
  if metadata.is_empty() { fail LibraryFailure.no_metadata(id) }

  metadata.song(id, @codebook)
}

// The client won't send a path that a server might decode into another, as with the id "..", "%2e"
// or one with a NUL. `Url.is_valid` lets some of those by. `object_path` doesn't, but it also
// refuses a slash with nothing beside it, which is fine in an id.
fn can_go_in_request(id: Str) -> Bool {
  not id.is_empty()
    and id.split('/').all(part => part.is_empty() or web.object_path("/songs/", part) is not none)
}
