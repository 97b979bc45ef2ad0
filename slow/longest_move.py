#!/usr/bin/env python3
"""Moves a trip whose 1,000 slots are all one subgroup's. The database checks that whole day again for
each slot, which is too slow for the gate. After `stet build`, run this from the project's top:

    PROGRAM=tmp/main PORT=8090 DATA=$(mktemp -d) kit/bin/with-database slow/longest_move.py
"""

import pathlib
import sys

sys.path.insert(0, str(pathlib.Path(__file__).parent.parent / "test"))
from moves import HOUR, check_move
from service import LARGEST_TRIPS
from support.servers import sql, with_servers


def check_everything():
    sql(LARGEST_TRIPS)
    check_move(10, HOUR)
    check_move(10, -HOUR)


with_servers(check_everything)
