#!/usr/bin/env python3
# Checks what the grid costs, which no answer shows. `stet eval --cost` counts a call's work and the
# most memory that it held, so nothing here depends on how fast or how busy the machine is.
import json
import subprocess
import sys

BALLAST = 32 << 20  # As in tests/costs.tests.
failures = []


def measure(calls):
    """Makes each call of tests/costs.tests, and returns its cost."""
    command = ["stet", "eval", "tests/costs.tests", "--cost", "--json"]
    run = subprocess.run(command, input="\n".join(calls), capture_output=True, text=True)
    cases = [case for line in json.loads(run.stdout)["lines"] for case in line["cases"]]
    if len(cases) != len(calls) or any(case["ending"] != "finished" for case in cases):
        sys.exit(f"a load didn't finish: {run.stdout}{run.stderr}")
    return cases


def check(name, cost, limit, unit):
    print(f"{name}: {cost:.0f} {unit}, of at most {limit:.0f}")
    if not 0 < cost <= limit:
        failures.append(name)


def check_memory():
    # Each load, and how many items it ends with.
    loads = [("roam(10, 2000)", 10)]
    for cell_size in [10, 1_000_000]:
        for spacing in [0, 2 * cell_size, 1 << 40]:
            loads += [(f"drain({cell_size}, {spacing}, 10_000, {n})", n) for n in [0, 10, 1000]]

    # The smallest list that's left unshrunk would hold 4 bytes for each of the 10,000 items.
    for (call, items), case in zip(loads, measure([call for call, _ in loads])):
        check(call, case["peak_bytes"] - BALLAST, 8000 + 1000 * items, "bytes")


def check_steady(name, small, large, times):
    """Checks that repeating a call is at most twice as much work in one load as in the other."""
    calls = [f"{load}, {n})" for load in [small, large] for n in [0, times]]
    small_setup, small_total, large_setup, large_total = [case["work"] for case in measure(calls)]
    each_small = (small_total - small_setup) / times
    check(name, (large_total - large_setup) / times, 2 * each_small, "units of work")


def check_queries():
    # A cell size, whether the world wraps, a corner and a radius. Only the first takes the fast path.
    for name, setting in [
        ("the usual query", "10, false, 0, 10"),
        ("a radius of several cells", "10, false, 0, 35"),
        ("large cells", "1_000_000, false, 0, 1_000_000"),
        ("the edge of a world that wraps", "10, true, 0, 10"),
        ("far from zero", "10, false, 1 << 60, 10"),
        ("a radius that's too large to sieve", "8000, false, 0, 20_000"),
    ]:
        check_steady(name, f"within_at_corner({setting}, 12", f"within_at_corner({setting}, 120", 200)

    # Both of these find every item, so only the empty space differs.
    check_steady("a huge query", "within_at_corner(1, false, 0, 1 << 20, 12", "within_at_corner(1, false, 0, 1 << 62, 12", 20)


def check_moves():
    for name, distance in [("a cell", 1), ("a tile", 10), ("the plane", 1000)]:
        check_steady(f"a crowd moves within {name}", f"shuttle({distance}, 100", f"shuttle({distance}, 10_000", 40_000)


def check_upkeep():
    # These keep the grid packing, compacting, rebuilding its hash table and shrinking its lists. The
    # items are in one crowd, in a line of tiles, or in a line whose tiles all want the same slot.
    crowd, line, colliding = 0, 2, 1 << 32
    for load, spacings in [
        ("leapfrog", [line, colliding]),
        ("scout", [crowd, line, colliding]),
        ("refill", [crowd, line, colliding]),
    ]:
        for spacing in spacings:
            check_steady(f"{load}, {spacing} apart", f"{load}({spacing}, 100", f"{load}({spacing}, 10_000", 40_000)


def work_per_call(cell_size, count, moves):
    """Returns the average work of each kind of call, as a flock is spawned, moved and despawned."""
    moved = count if moves else 0
    stages = [(0, 0, 0), (count, 0, 0), (count, moved, 0), (count, moved, count)]
    calls = [f"despawn({cell_size}, {a}, {b}, {c})" for a, b, c in stages]
    totals = [case["work"] for case in measure(calls)]
    insert, move, remove = [(after - before) / count for before, after in zip(totals, totals[1:])]
    return {"insert": insert, **({"move": move} if moves else {}), "remove": remove}


def check_flocks(count):
    # Only large cells keep a list of positions, and only moves out of turn start one of successors.
    # Each kind of call is counted alone, so that the work of the others can't hide a copy.
    for cell_size in [1000, 1_000_000]:
        for moves in [False, True]:
            small, large = [work_per_call(cell_size, n, moves) for n in [count // 100, count]]
            flock = f"{count} items{' that move backwards' if moves else ''}, in cells of {cell_size}"
            for call in large:
                check(f"{call} with {flock}", large[call], 2 * small[call], "units of work")


def check_memory_after_despawn():
    [case] = measure(["despawn_all_but_ten()"])
    check("the last 10 of 200000 items", case["peak_bytes"] - BALLAST, 18_000, "bytes")


def check_nearest():
    huge, far = 1 << 62, 5_000_000_000
    for name, small, large, times in [
        ("in a larger lattice", "nearest_in_lattice(100", "nearest_in_lattice(1000", 200),
        ("from farther away", "nearest_from_afar(5_000_000_000", "nearest_from_afar(5_000_000_000_000_000", 5),
        ("for each item of a larger sparse flock", sparse_flock(30, 30, far, 0), sparse_flock(300, 300, far, 0), 90_000),
        ("with a generous radius", "nearest_to_corner(100, none, 3, 1000, 3", f"nearest_to_corner(100, none, 3, {huge}, 3", 200),
        ("with too few in range", "nearest_to_corner(12, none, 9, 2000, 6", f"nearest_to_corner(120, none, {huge}, 2000, 6", 200),
        ("in a full world that wraps", "nearest_to_corner(8, 8000, 99, 8000, 64", f"nearest_to_corner(8, 8000, {huge}, {huge}, 64", 20),
        ("in front of a larger crowd", "nearest_before_crowd(100, 1, 1", "nearest_before_crowd(10_000, 1, 1", 200),
        ("for each of more ties", "nearest_with_ties(100", "nearest_with_ties(10_000", 40_000),
    ]:
        check_steady(f"the nearest, {name}", small, large, times)


def sparse_flock(columns, rows, x, y, spacing=2000, wraps="none, none"):
    return f"nearest_in_sparse_flock({wraps}, {spacing}, Point {{ x: {x}, y: {y} }}, {columns}, {rows}"


def check_sparse_flocks(side):
    """Checks that each item of a large, far flock costs at most twice what one of a small, near flock does."""
    # A world that's one tile across has few cells within any reach, so a search widens more often.
    count = side * side
    for wraps, (x, y), small, large in [
        ("none, none", (1, 1), (10, 10), (side, side)),
        ("1 << 62, 1 << 62", (0, 1), (10, 10), (side, side)),
        ("none, 2000", (1, 0), (100, 1), (count, 1)),
        ("2000, none", (0, 1), (1, 100), (1, count)),
    ]:
        # There's an item in each tile, or one to 100 cells and on the searcher's other side.
        for spacing, sign in [(2000, 1), (-10_000, -1)]:
            near = sparse_flock(*small, sign * x * 1_000_000, sign * y * 1_000_000, spacing, wraps)
            for distance in [5_000_000_000, 1 << 60]:
                far = sparse_flock(*large, sign * x * distance, sign * y * distance, spacing, wraps)
                check_steady(f"the nearest, for each item of {far})", near, far, count)


def check_rectangles():
    huge = 1 << 62
    for name, small, large in [
        ("across the edges of a larger world", "rectangle_across_edges(12", "rectangle_across_edges(120"),
        ("over more empty space", "rectangle_over_all(none, 11_000", f"rectangle_over_all(none, {huge}"),
        ("many times round the world", "rectangle_over_all(12_000, 11_000", f"rectangle_over_all(12_000, {huge}"),
    ]:
        check_steady(f"a rectangle, {name}", small, large, 20)


def check_aisles():
    # Whether the world wraps, and the aisle's corner among 10 lanes and among 1,000.
    for name, wraps, small, large in [
        ("with the other lanes ahead", "false", "0, 5000", "0, 5000"),
        ("with the other lanes behind", "false", "0, 5000", "0, 995_000"),
        ("that crosses the world's edge", "true", "500_000, 5000", "500_000, 5000"),
        ("that lies on the world's edge", "true", "0, -250", "0, -250"),
    ]:
        for axis in "xy":
            aisle = f"rectangle_along_aisle(:{axis}, {wraps}"
            check_steady(f"an aisle along {axis} {name}", f"{aisle}, {small}, 10", f"{aisle}, {large}, 1000", 20)


check_memory()
check_queries()
check_nearest()
check_sparse_flocks(80)
check_rectangles()
check_aisles()
check_moves()
check_upkeep()
check_flocks(20_000)

# A larger flock shows a rarer copy, or a search that's only slow far out. With a worse fault it would
# run out of time, and give no count.
if not failures:
    check_sparse_flocks(320)
    check_flocks(200_000)
    check_memory_after_despawn()

sys.exit(f"too costly: {'; '.join(failures)}" if failures else 0)
