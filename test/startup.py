#!/usr/bin/env python3
"""Checks that the built program starts only with a good ADMIN_TOKEN."""

import os
import subprocess
import urllib.request

from support.servers import PORTS, with_servers


def check_bad_tokens():
    others = {name: value for name, value in os.environ.items() if name != "ADMIN_TOKEN"}
    for token in [{}, {"ADMIN_TOKEN": "x" * 15}]:
        ended = subprocess.run(
            [os.environ["PROGRAM"]], env={**others, **token}, capture_output=True, text=True, timeout=60
        )
        assert ended.returncode == 2 and "ADMIN_TOKEN" in ended.stderr, ended


def check_health_needs_no_token():
    assert urllib.request.urlopen(f"http://127.0.0.1:{PORTS[0]}/healthz", timeout=60).status == 200


check_bad_tokens()
with_servers(check_health_needs_no_token)
