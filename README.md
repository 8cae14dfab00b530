# Microfilm runs joined up

A TCP server that assembles a microfilm reel from volunteers' unnumbered scanning runs.
