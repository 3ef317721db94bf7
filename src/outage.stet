// Tells songs that can't be used from songs that only seemed so because the server was down.
import web
import ./library { Library }
import ./skip_reason { SkipReason }
import ./song_record { Metadata, has_artist, is_bad }

// Why the skips can't be believed.
pub type Outage =
  | sends_no_song(example: (Text, SkipReason)?)  // with a skipped song's id and reason
  | sent_later(id: Text)

// What a skipped song shows about the server.
type Evidence = is_up | may_be_down | never_asked

// A proxy whose server is down may answer 403 or 404, or with an object such as {"title": 503}.
// Only a good record that names an artist is surely the library's own.
fn evidence(reason: SkipReason) -> Evidence {
  match reason {
    :unusable_id => :never_asked
    :not_found | :refused | :not_utf8 | :bad_record(_) | :no_artist => :may_be_down
    :no_sound_code | :undefined_sound_code(_) => :is_up
  }
}

// Fails if a song may have been skipped because the server was down. It first sees that the server
// is up, and then asks for each doubtful song again, so no single outage can pass both checks.
pub fn confirm_skips(edit library: Library) {
  claim identical(library.skipped, old library.skipped)

  // Each song that was missing, refused, not UTF-8, bad or without an artist was asked for again,
  // with no better result.
  claim if succeeds {
    every id, reason in library.skipped {
      if reason is :not_found | :refused | :not_utf8 | :bad_record(_) | :no_artist {
        is_sent(_, id) returned false
      }
    }
  }

  // If there were any, the server has just sent a song, so it isn't only sending bad records.
  claim if succeeds {
    every _, reason in library.skipped {
      if reason is :not_found | :refused | :not_utf8 | :bad_record(_) | :no_artist {
        is_sent returned true
      }
    }
  }

  // It only goes on to those once the server has sent a song.
  claim before is_sent(_, _) { is_sent.calls.size == 0 or is_sent returned true }

  if not library.skipped.any((_, reason) => evidence(reason) is :may_be_down) { return }

  is_up = known_song(library) is some(known) and is_sent(edit library, known)
  if not is_up { fail Outage.sends_no_song(example_reply(library)) }

  for id, reason in copy library.skipped {
    if evidence(reason) is :may_be_down and is_sent(edit library, id) { fail Outage.sent_later(id) }
  }
}

// A server that has changed its replies won't recover by itself, so this gives an example of them.
// One that has sent a song in this run hasn't changed them.
fn example_reply(library: Library) -> (Text, SkipReason)? {
  if known_song(library) is not none { return none }
  for id, reason in library.skipped {
    if reason is :refused | :not_utf8 | :bad_record(_) { return (id, reason) }
  }

  none
}

// Returns the id of a song that the server has sent with its artist.
fn known_song(library: Library) -> Text? {
  if library.remembered_id() is some(id) { return id }
  for id, reason in library.skipped {
    if evidence(reason) is :is_up { return id }
  }

  none
}

// Asks the server again, whatever is remembered, and returns true for a good record with an artist.
fn is_sent(edit library: Library, id: Str) -> Bool {
  claim if succeeds { Library.fetch_song(_, id) called }
  claim if succeeds and not result { Library.fetch_song(_, id) failed SkipReason }
  claim if succeeds {
    result == any web.Response.parse_json<Metadata> returned sent {
      not is_bad(sent) and has_artist(sent)
    }
  }

  _ = library.fetch_song(id) catch SkipReason(reason) { return evidence(reason) is :is_up }
  true
}
