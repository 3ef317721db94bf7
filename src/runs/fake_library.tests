// The library server that the tests of whole runs talk to.
import json
import server/scenarios { FakeResponse, PeerRequest, Peers }

// The usual songs, each with its artist and its sound code.
pub const birds: Map<Text, (Text, Text)> = Map.of_pairs([
  ("a", ("The Owls", "FF")),
  ("b", ("The Larks", "SM")),
  ("c", ("The Wrens", "FF")),
  ("d", ("The Jays", "SM")),
  ("e", ("The Crows", "FF")),
])

// The requests from number `start` up to `end` get this reply, whatever they ask for.
pub data Outage { start: Int, end: Int, reply: FakeResponse }

// A category or a song with no script is made from its name. A category's is its songs' ids with a
// + between them. An id is the song's artist, which is one letter, and then its sound code. The
// song "gone" isn't there.
pub shared type FakeLibrary {
  pub requests: List<Moment> = [],
  pub asked_for: Set<Text> = Set(),  // categories and ids
  outage: Outage? = none,
  // The replies for each category or id. The last one is repeated.
  scripts: Map<Text, List<FakeResponse>> = Map(),
}

// Gold lists the birds, and the song t is in no category.
pub fn FakeLibrary.new() -> FakeLibrary {
  var scripts = Map<Text, List<FakeResponse>>()
  scripts["gold"] = [listing(birds.keys())]
  for id, (artist, code) in birds { scripts[id] = [record(artist, code)] }
  scripts["t"] = [record("The Swifts", "SM")]
  FakeLibrary { scripts }
}

fn listing(ids: [Text]) -> FakeResponse {
  FakeResponse { body: json.object().texts("songs", ids).finish() }
}

fn record(artist: Str, code: Str) -> FakeResponse {
  FakeResponse { body: json.object().text("artist", artist).text("sound_code", code).finish() }
}

pub fn FakeLibrary.plan_outage(edit self, outage: Outage) { @outage = outage }

pub fn FakeLibrary.script(edit self, take name: Text, take bodies: List<Text>) {
  @scripts[name] = bodies.map(body => FakeResponse { body })
}

pub fn FakeLibrary.script_replies(edit self, take name: Text, take replies: List<FakeResponse>) {
  @scripts[name] = replies
}

pub FakeLibrary is Peers {
  fn respond(edit self, request: PeerRequest) -> FakeResponse {
    @requests.push(request.at)
    if @outage is some(outage) and outage.start <= @requests.size - 1 < outage.end {
      return outage.reply
    }

    name = request.query.get("category") else request.route.last() else ""
    @asked_for.add(name)
    if edit @scripts.get(name) is some(replies) {
      return if replies.size > 1 { replies.remove(0) } else { replies[0] }
    }

    match request.route {
      ["GET", "songs", "gone"] => FakeResponse { status: 404 }
      ["GET", "songs"] => {
        ids = request.query["category"].split('+').map(id => "\"{id}\"")
        FakeResponse { body: "\{\"songs\": [{ids.join(", ")}]}" }
      }
      ["GET", "songs", id] => FakeResponse {
        body: `{"title": "Song ID", "artist": "WHO", "sound_code": "CODE"}`
          .replace("ID", id)
          .replace("WHO", id[..1])
          .replace("CODE", id[1..]),
      }
      else => FakeResponse { status: 404 }
    }
  }
}

with Peers = FakeLibrary()

pub fn list_songs(category: Str, ids: [Text]) { Peers.script_replies(category, [listing(ids)]) }

pub fn set_song(id: Str, artist: Str, code: Str) {
  Peers.script_replies(id, [record(artist, code)])
}

// ## Replies that several tests use

pub const noon = `{"title": "Noon", "artist": "The Wrens", "sound_code": "12"}`
pub const dusk_record = `{"title": "Dusk", "artist": "The Larks", "sound_code": "SM"}`
pub const refused = FakeResponse { status: 403 }

// Its title is "Café" in Latin-1.
pub fn latin_1() -> FakeResponse {
  FakeResponse { binary_body: dusk_record.bytes.replace("Dusk", ['C', 'a', 'f', 0xe9]) }
}
