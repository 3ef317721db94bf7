# A stand-in for a station's library server, with made-up songs.
#
#     python3 example/library.py PORT
#
# It stops by itself after a minute.
import http.server
import json
import random
import sys
import threading
import time
import urllib.parse

SOUND_CODES = ["SF", "SM", "SI", "MF", "MM", "FF", "FM"]


def make_songs(category_sizes, artist_count):
    rng = random.Random(1)
    return {
        f"{category}-{number}": {
            "category": category,
            "title": f"Song {number}",
            "artist": f"Artist {rng.randrange(artist_count)}",
            "sound_code": rng.choice(SOUND_CODES),
        }
        for category, size in category_sizes.items()
        for number in range(size)
    }


def example_songs():
    theme = {"title": "High Noon", "artist": "The Swifts", "sound_code": "SI"}  # in no category
    return {**make_songs({"hits": 20, "gold": 150}, artist_count=40), "noon-theme": theme}


class Handler(http.server.BaseHTTPRequestHandler):
    protocol_version = "HTTP/1.1"
    disable_nagle_algorithm = True

    def do_GET(self):
        self.server.paths.append(self.path)
        songs = self.server.songs
        url = urllib.parse.urlsplit(self.path)
        if url.path == "/songs":
            [category] = urllib.parse.parse_qs(url.query)["category"]
            ids = [song_id for song_id, song in songs.items() if song.get("category") == category]
            self.reply({"songs": ids} if ids else None)
        else:
            self.reply(songs.get(urllib.parse.unquote(url.path[len("/songs/"):])))

    def reply(self, value):
        body = json.dumps(value).encode()
        self.send_response(404 if value is None else 200)
        self.send_header("Content-Length", str(len(body)))
        self.end_headers()
        self.wfile.write(body)

    def log_message(self, *_):
        pass


def serve(port, songs):
    """Serves the songs in the background. The server's `paths` lists what it was asked for."""
    server = http.server.ThreadingHTTPServer(("127.0.0.1", port), Handler)
    server.songs, server.paths = songs, []
    threading.Thread(target=server.serve_forever, daemon=True).start()
    return server


if __name__ == "__main__":
    serve(int(sys.argv[1]), example_songs())
    time.sleep(60)
