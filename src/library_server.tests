import client
import fake_net
import ./exchanges { Reply, exchange, expect_under_limit, look_up }

with fake_net, Http = client.new_pool(quiet: true)

// ## Lists

test "a category's songs are listed once each" {
  listed = exchange(
    [Reply { body: `{"songs": ["b", "a", "b"]}` }],
    library => library.song_ids("R&B").join(" "),
  )
  expect listed.answer == "b a" and listed.paths() == ["/songs?category=R%26B"]
}

test "a category that the server doesn't know is a failure" {
  listed = exchange([Reply { status: 404 }], library => library.song_ids("glod").join(" "))
  expect listed.answer.starts_with(`can't list category "glod": `) and listed.answer.contains("404")
}

// ## Ids

test "a song is asked for by its exact id" {
  (id, path) = each(
    (" Ab ", "/songs/%20Ab%20"),
    ("a/b?c#d", "/songs/a%2Fb%3Fc%23d"),
    ("é%", "/songs/%C3%A9%25"),
  )
  looked_up = exchange([Reply {}], library => library.song(id)?.id else "-")
  expect looked_up.answer == id and looked_up.paths() == [path]
}

// What an id is made of. Some of these have a meaning in a path, or do once they're decoded.
table IdPart    | text: Str {
  letter        | "a"
  dot           | "."
  slash         | "/"
  backslash     | "\\"
  semicolon     | ";"
  question_mark | "?"
  hash          | "#"
  space         | " "
  nul           | "\u{0}"
  percent       | "%"
  encoded_dot   | "%2e"
  encoded_slash | "%2F"
}

type IdParts = List<IdPart> where it.size <= 5

// The song is skipped with no request if the client would refuse to send one, and else is fetched.
fn check_id(id: Str) {
  asked = exchange(
    [Reply {}],
    library => "{library.server.api.send("/songs/{id}", web.Request {}) is :response(_)}",
  )
  looked_up = exchange([Reply {}], library => library.song(id)?.title else "skipped")
  expect looked_up.answer == if asked.answer == "true" { "Dawn" } else { "skipped" }
  expect looked_up.paths() == asked.paths()
}

test "no id stops the run, and each that can go in a request does" (parts: IdParts, text: Text) {
  check_id(parts.map(part => part.text).join(""))
  check_id(text)
}

test "an id may make a valid Url that the client still refuses" {
  check_id(each("%2e", "..%2f", "..?a", "..#", "a\u{0}b"))
}

test "an id with slashes is only skipped for what's between them" {
  check_id(each("/", "a/", "a//b", "/..", "a/%2e/"))
}

// ## Retries

test "a busy server is asked again" {
  looked_up = look_up([Reply { status: 429 }, Reply { status: 503 }, Reply {}], "a")
  expect looked_up.answer == "Dawn" and looked_up.requests.size == 3
}

test "a request is tried five times, whichever way the server is in passing trouble" {
  trouble = each(
    Reply { status: 429 },
    Reply { status: 502 },
    Reply { status: 503 },
    Reply { status: 504 },
    Reply { delivery: :hang_up },
    Reply { delivery: :stay_silent },
  )
  recovered = look_up(List.filled(4, trouble) + [Reply {}], "a")
  expect recovered.answer == "Dawn" and recovered.requests.size == 5

  failed = look_up([trouble], "a")
  expect failed.answer.starts_with(`can't fetch song "a": `) and failed.requests.size == 5
  expect failed.requests[4].at_ms < 60_000
}

test "a server that asks for a two-minute wait is asked again after it" {
  looked_up = look_up([Reply { status: 429, delivery: :ask_for_wait(2m) }, Reply {}], "a")
  expect looked_up.answer == "Dawn" and looked_up.requests[1].at_ms >= 120_000
}

// The client's budget of retries runs out after half a minute of failed first tries. That takes the
// real clock's jitter, so this checks that the budget isn't asked at all.
test "a server that has often needed a second try still gets one" {
  expect look_up([Reply { status: 503 }, Reply {}], "a").answer == "Dawn"
  expect Http.count_try never called
}

type Trouble = busy(Busy, wait_seconds: u16?) | hang_up | stay_silent

table Busy        | status: Int {
  too_many        | 429
  bad_gateway     | 502
  unavailable     | 503
  gateway_timeout | 504
}

type FailedTries = List<Trouble> where it.size <= 4
type TroubledSongs = List<FailedTries> where it.size <= 8

fn Trouble.reply(self) -> Reply {
  match self {
    :busy(busy, none) => Reply { status: busy.status }
    :busy(busy, some(seconds)) => Reply {
      status: busy.status,
      delivery: :ask_for_wait(Duration.from_seconds(seconds)),
    }
    :hang_up => Reply { delivery: :hang_up }
    :stay_silent => Reply { delivery: :stay_silent }
  }
}

test "any mix of trouble is waited out, if each song comes by its fifth try" (
  troubles: TroubledSongs,
) {
  replies = troubles.flat_map(tries => tries.map(trouble => trouble.reply()) + [Reply {}])
  looked_up = look_up(replies, List.filled_by(troubles.size, at => "{at}").join(" "))
  expect looked_up.answer == "Dawn ".repeat(troubles.size).trim()

  times = looked_up.times()
  expect times.size == replies.size
  expect_under_limit(times)
  for at, reply in replies {
    if reply is Reply { status: 429 | 503, delivery: :ask_for_wait(wait), .. } {
      expect times[at + 1] - times[at] >= wait.ms()
    }
  }
}

test "a server in trouble is a failure, and not a reason to skip the song" {
  (reply, attempts) = each(
    (Reply { status: 503 }, 5),
    (Reply { status: 500 }, 1),
    (Reply { status: 401 }, 1),
    (Reply { body: "<html>" }, 1),
    (Reply { body: `{"error": "the database is down"}` }, 1),
  )
  looked_up = look_up([reply], "a b")
  expect looked_up.answer.starts_with(`can't fetch song "a": `)
  expect looked_up.requests.size == attempts
}

// ## The request limit

test "a connection that's lost after a good reply is tried again under the limit" {
  replies =
    List.filled_by(20, at => Reply { delivery: if at % 2 == 0 { :answer } else { :hang_up } })
  times = look_up(replies, "a b c d e f g h").times()
  expect times.size == 15
  expect_under_limit(times)
}

test "no second has more requests than the limit, counting retries" {
  replies = [Reply {}, Reply { status: 503 }, Reply {}, Reply {}, Reply { status: 502 }, Reply {}]
  times = look_up(replies, "a b c d e f g h i j k l").times()
  expect times.size == 14 and times[13] < 8_000
  expect_under_limit(times)
}

test "a slow connection doesn't bring its request closer to the later ones" {
  looked_up = look_up([Reply {}], "a b c d e f g", dials: [:delay(700), :delay(0)])
  times = looked_up.times()
  expect times.size == 7
  expect_under_limit(times)
}

// These are all inside the time that a try may take.
type Tenths = Int where 0 <= it <= 30

// A request may wait in a queue on its way in, so the server may count it as late as its reply.
data SlowTry { to_connect: Tenths, in_queue: Tenths, is_retried: Bool }

type SlowTries = List<SlowTry> where it.size <= 12

test "however long each try takes to get there, no second has more requests than the limit" (
  drawn: SlowTries,
) {
  // No song fails more than twice, and the last ones come as fast as they can.
  tries = drawn + List.filled(6, SlowTry { to_connect: 0, in_queue: 0, is_retried: false })
  replies = List.filled_by(tries.size, at => Reply {
    status: if tries[at].is_retried and at % 3 != 2 { 503 } else { 200 },
    after_ms: 100 * tries[at].in_queue,
  })

  ids = List.filled_by(replies.count(reply => reply.status == 200), at => "{at}").join(" ")
  dials = tries.map(each => fake_net.ConnectOutcome.delay(100 * each.to_connect))
  times = look_up(replies, ids, dials).times()
  expect times.size == tries.size
  expect_under_limit(times, waits: replies.map(reply => reply.after_ms))
}

test "a server that stalls, and then reads the tries that timed out, is still under the limit" {
  stalled = each(1, 2)
  replies = List.filled(stalled, Reply { delivery: :stay_silent }) + [Reply {}]
  arrivals = look_up(replies, "a b c d e").times()
  times = arrivals.map(arrival => max(arrival, arrivals[stalled]))
  expect times.size == stalled + 5
  expect_under_limit(times)
}
