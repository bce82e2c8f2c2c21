#!/usr/bin/env python3
"""A registry that drops its kept-alive connections, which a scene can't play, is asked no more often."""
from support.rig import serving
from support.samples import STEADY

with serving(REGISTRY_MAX_REQUESTS="1000") as server:
    server.registry.keeps_connections = True
    for _ in range(20):  # Each core keeps its own connections.
        server.submit(STEADY)

    # A request that the HTTP client sent again by itself would have had no turn under the limit.
    server.registry.is_dropping = True
    for _ in range(3):
        server.submit(STEADY, expected=502)
    assert server.registry.dropped == 3 * 3, server.registry.dropped
