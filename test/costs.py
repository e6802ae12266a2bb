#!/usr/bin/env python3
# Checks what the grid costs, which no answer shows. `stet eval --cost` counts a call's work and the
# most memory that it held, so nothing here depends on how fast or how busy the machine is.
import json
import subprocess
import sys

BALLAST = 32 << 20  # As in tests/costs.tests.
HUGE = 1 << 62
failures = []


class Load:
    """A call of a function in tests/costs.tests. Its arguments go in the function's own order."""

    def __init__(self, function, **arguments):
        self.function, self.arguments = function, arguments

    def but(self, **changes):
        return Load(self.function, **{**self.arguments, **changes})

    def __str__(self):
        labelled = [f"{label}: {in_stet(value)}" for label, value in self.arguments.items()]
        return f"{self.function}({', '.join(labelled)})"


def in_stet(value):
    if isinstance(value, tuple):
        return f"Point {{ x: {value[0]}, y: {value[1]} }}"
    return str(value).lower()  # True, False and None are true, false and none.


def measure(loads):
    """Runs each load, and returns its cost."""
    command = ["stet", "eval", "tests/costs.tests", "--cost", "--json"]
    run = subprocess.run(command, input="\n".join(map(str, loads)), capture_output=True, text=True)
    cases = [case for line in json.loads(run.stdout)["lines"] for case in line["cases"]]
    if len(cases) != len(loads) or any(case["ending"] != "finished" for case in cases):
        sys.exit(f"a load didn't finish: {run.stdout}{run.stderr}")
    return cases


def check(name, cost, limit, unit):
    print(f"{name}: {cost:.0f} {unit}, of at most {limit:.0f}")
    if not 0 < cost <= limit:
        failures.append(name)


def check_steady(name, load, per="times", **changes):
    """Checks that a load is at most twice as much work after some changes to its arguments.

    Its argument `per` says how much to do, and the work is counted for each of those. A run that
    does none shows the work of setting up, which is left out.
    """
    changed = load.but(**changes)
    runs = [load.but(**{per: 0}), load, changed.but(**{per: 0}), changed]
    setup, total, changed_setup, changed_total = [case["work"] for case in measure(runs)]
    each = (total - setup) / load.arguments[per]
    changed_each = (changed_total - changed_setup) / changed.arguments[per]
    check(name, changed_each, 2 * each, "units of work")


def check_memory():
    # Each load has a name, and the number of items that it ends with.
    loads = [("10 items that have roamed", Load("roam", count=10, steps=2000), 10)]
    for cell_size in [10, 1_000_000]:
        for spacing in [0, 2 * cell_size, 1 << 40]:
            for kept in [0, 10, 1000]:
                name = f"the last {kept} of 10000 items, {spacing} apart in cells of {cell_size}"
                load = Load("drain", cell_size=cell_size, spacing=spacing, count=10_000, kept=kept)
                loads.append((name, load, kept))

    # The smallest list that's left unshrunk would hold 4 bytes for each of the 10,000 items.
    for (name, _, items), case in zip(loads, measure([load for _, load, _ in loads])):
        check(name, case["peak_bytes"] - BALLAST, 8000 + 1000 * items, "bytes")


def check_memory_after_despawn():
    [case] = measure([Load("despawn_all_but_ten")])
    check("the last 10 of 200000 items", case["peak_bytes"] - BALLAST, 18_000, "bytes")


def check_within():
    usual = Load("within_at_corner", cell_size=10, wraps=False, corner=0, radius=10, side=12, times=200)

    # Only the first takes the fast path.
    for name, load in [
        ("the usual query", usual),
        ("a radius of several cells", usual.but(radius=35)),
        ("large cells", usual.but(cell_size=1_000_000, radius=1_000_000)),
        ("the edge of a world that wraps", usual.but(wraps=True)),
        ("far from zero", usual.but(corner=1 << 60)),
        ("a radius that's too large to sieve", usual.but(cell_size=8000, radius=20_000)),
    ]:
        check_steady(name, load, side=120)

    # Both of these find every item, so only the empty space differs.
    check_steady("a huge query", usual.but(cell_size=1, radius=1 << 20, times=20), radius=HUGE)


def check_nearest():
    check_steady(
        "the nearest, in a larger lattice",
        Load("nearest_in_lattice", side=100, times=200),
        side=1000,
    )
    check_steady(
        "the nearest, from farther away",
        Load("nearest_from_afar", distance=5_000_000_000, times=5),
        distance=5_000_000_000_000_000,
    )
    check_steady(
        "the nearest, with a generous radius",
        Load("nearest_to_corner", side=100, period=None, count=3, radius=1000, due=3, times=200),
        radius=HUGE,
    )
    check_steady(
        "the nearest, with too few in range",
        Load("nearest_to_corner", side=12, period=None, count=9, radius=2000, due=6, times=200),
        side=120, count=HUGE,
    )
    check_steady(
        "the nearest, in a full world that wraps",
        Load("nearest_to_corner", side=8, period=8000, count=99, radius=8000, due=64, times=20),
        count=HUGE, radius=HUGE,
    )
    check_steady(
        "the nearest, in front of a larger crowd",
        Load("nearest_before_crowd", crowd=100, count=1, due=1, times=200),
        crowd=10_000,
    )
    check_steady(
        "the nearest, for each of more ties",
        Load("nearest_with_ties", crowd=100, items=40_000),
        per="items", crowd=10_000,
    )


def check_sparse_flocks():
    """Checks the work of finding the nearest in a sparse flock, for each item that it has."""
    flock = Load(
        "nearest_in_sparse_flock",
        wrap_x=None, wrap_y=None, spacing=2000, offset=(5_000_000_000, 0), columns=30, rows=30, items=90_000,
    )
    check_steady("the nearest, for each item of a larger sparse flock", flock, per="items", columns=300, rows=300)

    def check_larger_and_farther(side):
        # The flock grows from 100 items to `side` squared, and is in the direction (x, y). A world
        # that's one tile across has few cells within any reach, so a search widens more often.
        count = side * side
        small = flock.but(columns=10, rows=10, items=count)
        square = dict(columns=side, rows=side)
        for world, (x, y), load, growth in [
            ("an open world", (1, 1), small, square),
            ("a world that wraps", (0, 1), small.but(wrap_x=HUGE, wrap_y=HUGE), square),
            ("one row of tiles", (1, 0), small.but(wrap_y=2000, columns=100, rows=1), dict(columns=count)),
            ("one column of tiles", (0, 1), small.but(wrap_x=2000, columns=1, rows=100), dict(rows=count)),
        ]:
            # There's an item in each tile, or one to 100 cells and on the searcher's other side.
            for spacing, sign in [(2000, 1), (-10_000, -1)]:
                near = load.but(spacing=spacing, offset=(sign * x * 1_000_000, sign * y * 1_000_000))
                for distance in [5_000_000_000, 1 << 60]:
                    name = f"the nearest, for each of {count} items {abs(spacing)} apart and {distance} away in {world}"
                    far = (sign * x * distance, sign * y * distance)
                    check_steady(name, near, per="items", offset=far, **growth)

    check_larger_and_farther(side=80)
    if can_try_largest():
        check_larger_and_farther(side=320)


def check_rectangles():
    check_steady(
        "a rectangle, across the edges of a larger world",
        Load("rectangle_across_edges", side=12, times=20),
        side=120,
    )
    over_all = Load("rectangle_over_all", period=None, length=11_000, times=20)
    check_steady("a rectangle, over more empty space", over_all, length=HUGE)
    check_steady("a rectangle, many times round the world", over_all.but(period=12_000), length=HUGE)


def check_aisles():
    for axis in "xy":
        name = f"an aisle along {axis}"
        aisle = Load("rectangle_along_aisle", heading=f":{axis}", wraps=False, along=0, across=5000, lanes=10, times=20)
        check_steady(f"{name} with the other lanes ahead", aisle, lanes=1000)
        check_steady(f"{name} with the other lanes behind", aisle, lanes=1000, across=995_000)
        check_steady(f"{name} that crosses the world's edge", aisle.but(wraps=True, along=500_000), lanes=1000)
        check_steady(f"{name} that lies on the world's edge", aisle.but(wraps=True, across=-250), lanes=1000)


def check_moves():
    for name, distance in [("a cell", 1), ("a tile", 10), ("the plane", 1000)]:
        crowd = Load("shuttle", distance=distance, count=100, times=40_000)
        check_steady(f"a crowd moves within {name}", crowd, count=10_000)


def check_upkeep():
    # These keep the grid packing, compacting, rebuilding its hash table and shrinking its lists. The
    # tiles of a colliding line all want the same slot.
    spacings = {"one crowd": 0, "a line of tiles": 2, "a colliding line": 1 << 32}
    for name, function, layouts in [
        ("items leapfrog along", "leapfrog", ["a line of tiles", "a colliding line"]),
        ("scouts go out from", "scout", spacings),
        ("a grid fills and empties with", "refill", spacings),
    ]:
        for layout in layouts:
            load = Load(function, spacing=spacings[layout], count=100, times=40_000)
            check_steady(f"{name} {layout}", load, count=10_000)


def work_per_call(cell_size, count, moves):
    """Returns the average work of each kind of call, as a flock is spawned, moved and despawned."""
    empty = Load("despawn", cell_size=cell_size, count=0, moved=0, removed=0)
    spawned = empty.but(count=count)
    moved = spawned.but(moved=count if moves else 0)
    totals = [case["work"] for case in measure([empty, spawned, moved, moved.but(removed=count)])]
    insert, move, remove = [(after - before) / count for before, after in zip(totals, totals[1:])]
    return {"insert": insert, **({"move": move} if moves else {}), "remove": remove}


def check_each_change(count):
    # Only large cells keep a list of positions, and only moves out of turn start one of successors.
    # Each kind of call is counted alone, so that the work of the others can't hide a copy.
    for cell_size in [1000, 1_000_000]:
        for moves in [False, True]:
            small, large = [work_per_call(cell_size, n, moves) for n in [count // 100, count]]
            flock = f"{count} items{' that move backwards' if moves else ''}, in cells of {cell_size}"
            for call in large:
                check(f"{call} with {flock}", large[call], 2 * small[call], "units of work")


def can_try_largest():
    # The largest loads show a rarer copy, or a search that's only slow far out. With a worse fault
    # they would run out of time, and give no count.
    return not failures


check_memory()
check_within()
check_nearest()
check_rectangles()
check_aisles()
check_moves()
check_upkeep()
check_each_change(count=20_000)
check_sparse_flocks()
if can_try_largest():
    check_each_change(count=200_000)
    check_memory_after_despawn()

sys.exit(f"too costly: {'; '.join(failures)}" if failures else 0)
