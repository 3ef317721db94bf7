import client
import fake_net
import web { Http }
import ./exchanges { Reply, exchange, fast_female, good_song, look_up }

with fake_net, Http = client.new_pool(quiet: true)

test "a song has its metadata, and its code's sound" {
  _ = exchange([Reply {}], library => {
    song = library.song("7") else panic("the song is usable")
    expect song.id == "7" and song.title == "Dawn" and song.sound_code == "FF"
    expect song.artist == "The Owls" and song.artist_key == "the owls" and song.sound == fast_female
    ""
  })
}

test "a song with no title can still be played" {
  expect look_up([Reply { body: `{"artist": "Bo", "sound_code": "FF"}` }], "a").answer == ""
}

test "a song is fetched again only after it has been pushed out of memory" {
  expect look_up([Reply {}], "a b a b a").paths() == ["/songs/a", "/songs/b"]
  expect look_up([Reply {}], "a b a c a b").paths()
    == ["/songs/a", "/songs/b", "/songs/c", "/songs/b"]
}

test "a title is read as it's written" {
  (written, title) = each((` "null" `, "null"), (`"\"\u00e9\""`, `"é"`), (`"a\ud800"`, "a\u{fffd}"))
  expect look_up([Reply { body: good_song.replace(`"Dawn"`, written) }], "a").answer == title
}

test "a song that can't be used is skipped, and only asked for once" {
  deep_list = "[".repeat(200) + "]".repeat(200)
  (reply, reason) = each(
    (Reply { status: 404 }, SkipReason.not_found),
    (Reply { status: 410 }, SkipReason.not_found),
    (Reply { status: 403 }, SkipReason.refused),
    (Reply { body: `{"title": 1999}` }, SkipReason.bad_record(:title)),
    (Reply { body: `{"title": {"a": 1, "a": 1e999}}` }, SkipReason.bad_record(:title)),
    (Reply { body: `{"artist": X}`.replace("X", deep_list) }, SkipReason.bad_record(:artist)),
    (Reply { body: `{"sound_code": false}` }, SkipReason.bad_record(:sound_code)),
    (Reply { body: `{"sound_code": null }` }, SkipReason.no_artist),
    (Reply { body: `{"sound_code": "FF"}` }, SkipReason.no_artist),
    (Reply { body: `{"artist": " ", "sound_code": "FF"}` }, SkipReason.no_artist),
    (Reply { body: `{"artist": "\u200b", "sound_code": "FF"}` }, SkipReason.no_artist),
    (Reply { body: `{"artist": "Bo", "sound_code": null}` }, SkipReason.no_sound_code),
    (Reply { body: `{"artist": "Bo", "sound_code": "ff"}` }, SkipReason.undefined_sound_code("ff")),
  )
  looked_up = look_up([reply, Reply {}], "a b a")
  expect looked_up.answer == "- Dawn - a: {reason}" and looked_up.requests.size == 2
}
