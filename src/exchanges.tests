// Scripts the library server's replies for a test, on a simulated network and clock.
import client
import fake_net
import rate_limit
import test_peers { with_peers }
import web { Http }
import ./library { Library }
import ./library_server { LibraryFailure }
import ./report
import ./sound_codes { Codebook, Sound }

with fake_net, Http = client.new_pool(quiet: true)

pub const fast_female = Sound { tempo: "fast", voice: "female" }
pub const good_song = `{"title": "Dawn", "artist": "The Owls", "sound_code": "FF", "year": 1999}`

pub type Delivery = answer | ask_for_wait(Duration) | hang_up | stay_silent

pub data Reply {
  status: Int = 200,
  body: Text = good_song,
  delivery: Delivery = :answer,
  after_ms: Int = 5,
}

pub data Request { path: Text, at_ms: Int }
pub data Exchange { answer: Text, requests: List<Request> }

pub fn Exchange.paths(self) -> List<Text> { @requests.map(request => request.path) }

pub fn Exchange.times(self) -> List<Int> { @requests.map(request => request.at_ms) }

// Expects that no second has more than three of the requests that came at these times. `waits` says
// how much later the server may have counted each one, if that matters to the test.
pub fn expect_under_limit(times: [Int], waits: [Int] = []) {
  for at in 3..times.size {
    counted_at = times[at - 3] + if waits.is_empty() { 0 } else { waits[at - 3] }
    expect times[at] - counted_at >= 1_000
  }
}

fn wait_steps(status: Int, wait: Duration) -> List<test_peers.Step> {
  headers = "retry-after: {wait.seconds()}\r\ncontent-length: 0\r\nconnection: close"
  response = "HTTP/1.1 {status} Busy\r\n{headers}\r\n\r\n"
  [
    test_peers.Step { after_ms: 5, action: :send(response.into_bytes()) },
    test_peers.Step { action: :close },
  ]
}

// Runs `ask` against a server that gives these replies in order, and then repeats the last. The
// client may make three requests a second, and remembers two songs. `dials` says how each attempt
// to connect goes, and its last is repeated too.
pub fn exchange(
  replies: [Reply],
  dials: [fake_net.ConnectOutcome] = [],
  ask: concurrent fn(edit Library) -> Text fails LibraryFailure,
) -> Exchange {
  site = web.site("http://library:80")
  codebook = Codebook(["fast"], ["female"], Map.of_pairs([("FF", fast_female)]))
  var requests = List<Request>()
  outcome = with_peers(
    1000h,
    [test_peers.Server { port: 80, dials }],
    [],
    (event, received) => {
      message = test_peers.read_http_message(edit received) else return []
      reply = replies[min(requests.size, replies.size - 1)]
      requests.push(Request { path: message.words().list()[1], at_ms: event.at_ms })
      match reply.delivery {
        :answer => test_peers.response_steps(reply.after_ms, reply.status, reply.body)
        :ask_for_wait(wait) => wait_steps(reply.status, wait)
        :hang_up => [test_peers.Step { after_ms: 5, action: :close }]
        :stay_silent => []
      }
    },
    () => {
      var library = Library(site, rate_limit.WindowLimit { n: 3, per: 1s }, codebook, cache_size: 2)
      ask(edit library) catch e { report.library_failure(e) }
    },
  )
  expect outcome.unfinished_steps.is_empty()
  Exchange { answer: outcome.result else "no answer", requests }
}

// Looks up each of the ids, and returns the songs' titles and then the reasons for any skips.
pub fn look_up(replies: [Reply], ids: Str, dials: [fake_net.ConnectOutcome] = []) -> Exchange {
  exchange(replies, dials, library => {
    var words = List<Text>()
    for id in ids.words() { words.push(library.song(id)?.title else "-") }
    for id, reason in library.skipped { words.push("{id}: {reason}") }
    words.join(" ")
  })
}
