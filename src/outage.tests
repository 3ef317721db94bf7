import client
import fake_net
import web { Http }
import ./exchanges { Exchange, Reply, exchange }

with fake_net, Http = client.new_pool(quiet: true)

// Looks up a and b, and then confirms the skips. The answer is "confirmed", or the outage.
fn confirm(replies: [Reply]) -> Exchange {
  exchange(replies, library => {
    for id in ["a", "b"] { _ = library.song(id) }
    confirm_skips(edit library) catch Outage(found) { return "{found}" }
    "confirmed"
  })
}

const missing = Reply { status: 404 }
const uncoded = Reply { body: `{"artist": "Bo"}` }
const no_artist = Reply { body: `{"title": "Dawn"}` }
const bad = Reply { body: `{"artist": "Bo", "sound_code": 12}` }

fn each_doubtful() -> Reply { each(missing, bad, no_artist) }

test "a missing or bad song is asked for again, after a song that the server has" {
  known = each(Reply {}, uncoded)
  confirmed = confirm([each_doubtful(), known, known, each_doubtful()])
  expect confirmed.answer == "confirmed"
  expect confirmed.paths() == ["/songs/a", "/songs/b", "/songs/b", "/songs/a"]
}

test "a song that's skipped for its sound code isn't asked for again" {
  confirmed = confirm([each(uncoded, Reply { body: `{"artist": "Bo", "sound_code": "?"}` })])
  expect confirmed.answer == "confirmed" and confirmed.requests.size == 2
}

fn expect_outage(replies: [Reply], expected: Outage) {
  expect confirm(replies).answer == "{expected}"
}

test "a skip isn't believed if the server sends no song, or then sends that one" {
  expect_outage([Reply {}, each_doubtful()], :sends_no_song(none))
  expect_outage([missing, each(missing, no_artist)], :sends_no_song(none))
  expect_outage([missing, bad], :sends_no_song(("b", :bad_record(:sound_code))))
  expect_outage([bad, each_doubtful()], :sends_no_song(("a", :bad_record(:sound_code))))
  expect_outage([each_doubtful(), each(Reply {}, uncoded)], :sent_later("a"))
}
