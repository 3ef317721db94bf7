# Runs a command with LIBRARY_URL set to the stand-in server, which is up for as long as it runs.
#
#     python3 example/with_library.py COMMAND [ARGUMENT...]
import os
import subprocess
import sys

import library

server = library.serve(0, library.example_songs())  # Port 0 is any port that's free.
url = f"http://127.0.0.1:{server.server_port}"
sys.exit(subprocess.call(sys.argv[1:], env={**os.environ, "LIBRARY_URL": url}))
