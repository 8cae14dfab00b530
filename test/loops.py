#!/usr/bin/env python3
"""Many volunteers at once get the longest GAPS listing, from a reel that has few positions."""
from harness import running_server, timed
from workloads import many_loops, many_readers

with running_server(STET_MEMORY="64M"):
    timed(many_loops, 500, 7)
    timed(many_readers, ["GAPS loops"], 12)
