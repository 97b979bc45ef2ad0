#!/usr/bin/env python3
"""Moves a trip whose 1,000 slots are all one subgroup's. The database checks that whole day again for
each slot, which is too slow for the gate. After `stet build`, run this from the project's top:

    PROGRAM=tmp/main PORT=8090 DATA=$(mktemp -d) kit/bin/with-database slow/longest_move.py
"""

import pathlib
import sys

sys.path.insert(0, str(pathlib.Path(__file__).parent.parent / "test"))
from support import schools
from support.moving import HOUR, check_move
from support.servers import with_servers


def check_everything():
    one_day, _, _ = schools.add_largest_trips()
    check_move(one_day.id, HOUR)
    check_move(one_day.id, -HOUR)


with_servers(check_everything)
