// The requests that are made of the station's library server.
import json { Json }
import rate_limit
import web { Http }
import ./pacer { Pacer }
import ./skip_reason { SkipReason }
import ./song_record { Metadata, has_fields }

pub type LibraryServer { pub readonly api: web.Client, pacer: Pacer }
  claim @api.max_rate == @pacer.limit
  claim every method { identical(@api, old @api) }

// The server's trouble that stops a run at once. A `problem` is in the HTTP client's words.
pub type LibraryFailure =
  | cannot_list(category: Text, problem: Text)
  | cannot_fetch(id: Text, problem: Text)
  | no_metadata(id: Text)

data Listing is Json { songs: List<Text> }

pub fn LibraryServer.new(site: web.Site, request_limit: rate_limit.WindowLimit) -> LibraryServer {
  claim result.api.max_rate == request_limit

  // Every request only reads, so it's safe to send again. Giving up loses the whole run, so only
  // the number of tries ends them. By default the client would also give up on a long Retry-After,
  // or on a server that often needs a second try.
  retry = web.Retry {
    max_attempts: 5,
    first_delay: 1s,
    max_delay: 8s,
    time_limit: forever,
    budget: false,
  }

  // The pacer keeps to the limit. `max_rate` counts from the start of a try, so it isn't enough,
  // but it adds a margin for a server whose clock runs slow, and a pause after a 429.
  LibraryServer {
    api: web.Client { site, retry, max_rate: request_limit },
    pacer: Pacer(request_limit),
  }
}

// Returns the ids of a category's songs, each once, in the server's order.
pub fn LibraryServer.song_ids(edit self, category: Str) -> List<Text> {
  claim before web.Response.parse_json<Listing>(parsed) {
    last web.Client.request returned reply and identical(parsed, reply)
  }

  claim if succeeds {
    last web.Response.parse_json<Listing> returned sent
      and every id: Text { result.has(id) == sent.songs.has(id) }
  }

  listing = (@get("/songs?category={category}").parse_json<Listing>()) catch e {
    fail LibraryFailure.cannot_list(category, e.operator_message())
  }

  Set.of(listing.songs).keys()
}

// Only a 403, a 404 or a 410 says that the song can't be had. Skipping songs while the server is in
// trouble would give a log that blames the rules for its empty slots.
pub fn LibraryServer.fetch_record(edit self, id: Str) -> Metadata {
  claim before web.Client.request(_, _, _) { can_go_in_request(id) }
  claim before web.Response.parse_json<Metadata>(parsed) {
    last web.Client.request returned reply and identical(parsed, reply)
  }

  claim if succeeds {
    last web.Response.parse_json<Metadata> returned sent and sent == result and has_fields(result)
  }

  // A song is only skipped for its id or what the server said of it, and never because the server
  // was down. The reason that's given is true.
  claim if fails SkipReason(reason) {
    match reason {
      :unusable_id => not can_go_in_request(id)
      :not_found => any web.Client.request failed e { e.cause is :missing }
      :refused => any web.Client.request failed e { e.code == "403" }
      :not_utf8 => any web.Client.request returned reply { reply.body.utf8() is none }
      else => false
    }
  }

  // Nothing that's in a record's fields can stop the run, and nor can its encoding or a 403.
  claim if fails LibraryFailure(_) {
    (any web.Client.request failed e { e.cause is not :missing and e.code != "403" })
      or (web.Response.parse_json<Metadata> failed _
        and any web.Client.request returned reply { reply.body.utf8() is not none })
      or any web.Response.parse_json<Metadata> returned sent { not has_fields(sent) }
  }

  if not can_go_in_request(id) { fail SkipReason.unusable_id }

  response = @get("/songs/{id}") catch e {
    if e.cause is :missing { fail SkipReason.not_found }
    if e.code == "403" { fail SkipReason.refused }
    fail LibraryFailure.cannot_fetch(id, e.operator_message())
  }

  if response.body.utf8() is none { fail SkipReason.not_utf8 }
  metadata = response.parse_json<Metadata>() catch e {
    fail LibraryFailure.cannot_fetch(id, e.operator_message())
  }

  // Some servers report their trouble with a 200 and an object such as {"error": "…"}.
  if metadata.is_empty() { fail LibraryFailure.no_metadata(id) }
  metadata
}

// Asks as `get_json` does, but leaves the body unread, so that bad UTF-8 can be told from bad JSON.
fn LibraryServer.get(edit self, path: Url) -> web.Response {
  claim before web.Client.request(client, _, _) { client.max_rate == old @pacer.limit }

  request = web.Request {
    headers: [("accept", "application/json")],
    decompress: true,
    allow_close_delimited: true,
  }

  with Http = edit @pacer { @api.request(path, request) }
}

// The client won't send a path that a server might decode into another, as with the id "..", "%2e"
// or one with a NUL. `Url.is_valid` lets some of those by. `object_path` doesn't, but it also
// refuses a slash with nothing beside it, which is fine in an id.
fn can_go_in_request(id: Str) -> Bool {
  not id.is_empty()
    and id.split('/').all(part => part.is_empty() or web.object_path("/songs/", part) is not none)
}
