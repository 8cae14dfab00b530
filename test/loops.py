#!/usr/bin/env python3
"""Many volunteers at once get the longest GAPS listing, from a reel that has few positions."""
from run import many_loops, many_readers, start_server, timed

server = start_server(STET_MEMORY="64M")
try:
    timed(many_loops, 500, 7)
    timed(many_readers, ["GAPS loops"], 12)
finally:
    server.kill()
