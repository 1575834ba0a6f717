# The surveys and routes that several scripts use.
from decimal import Decimal

# This passes some 400 million cells of the deep survey, and no other. Each of its legs has some
# 25,000, and they nearly fill a line.
ENDLESS = "ROUTE 900" + " 0 0 1 1" * 8180 + " NEEDS 5"


def commit_deep_survey(client):
    """Makes revisions 1 and 2, with 30 m of water for a kilometer each way from the origin."""
    client.load_block("deep 2020-01-01 A1 0", 200, 200, depth=30, west=-1000, south=-1000, inset=1)
    client.submit_and_commit("deep", revision=1, cells=40_000)


# A survey may have a million cells. These lie where coordinates take the most room.
SIDE = 1000
MOST_CELLS = SIDE * SIDE
WEST = SOUTH = 9_980_000
INSET = Decimal("0.55")


def load_largest(client, header, depth, west=WEST):
    client.load_block(header, SIDE, SIDE, depth=depth, west=west, south=SOUTH, inset=INSET)
