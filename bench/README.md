# Benchmarks
Build one with `stet build bench/main.stet`, and run what that writes. No test checks these times, since they depend on the machine. Those of the slowest single calls are in [the package's README.md](../README.md#speed).

## Moves and radius queries
These times are from bench/main.stet, with Int keys in a world that wraps, and a radius of one cell.

| Items | Cell size | To a cell | A query finds | `move` | `within` |
|-:|-:|-:|-:|-:|-:|
| 10,000 | 1,000 | 0.1 | 1 | 30 ns | 45 ns |
| 10,000 | 1,000 | 3 | 10 | 30 ns | 130 ns |
| 10,000 | 1,000 | 30 | 95 | 30 ns | 560 ns |
| 10,000 | 1,000,000 | 3 | 10 | 40 ns | 290 ns |
| 1,000,000 | 1,000 | 3 | 10 | 320 ns | 510 ns |

The 320 ns is for a flock's first frame, whereas bench/slowest.stet averages one that has been moving for a while.

## Whole programs
These are two whole programs, counting their own time and memory as well as the grid's.

| Program | Its load | Time | Peak memory |
|-|-|-:|-:|
| bench/flock.stet | 100,000 birds each visit 10 to 40 neighbours and move, for 100 frames | 2.3 s | 10 MB |
| bench/warehouse.stet | 5,000 named robots each move and list those nearby, for 5,000 ticks | 2.2 s | 2.2 MB |

## The nearest
These times are from bench/nearest.stet, for a bird's eight nearest others among 100,000, in cells of 1,000. "By hand" starts with a radius of one cell, doubles it until there are enough, and sorts. That's still quicker where a radius of one cell happens to find about as many as you want.

| The bird | To a cell | `nearest` | By hand |
|-|-:|-:|-:|
| In a sparse flock | 0.1 | 6.2 µs | 6.3 µs |
| In a middling flock | 3 | 1.1 µs | 0.8 µs |
| In a dense flock | 100 | 3.2 µs | 6.9 µs |
| A straggler, 10,000 cells from the sparse flock | 0.1 | 3,300 µs | 7,700 µs |
| A straggler, as far from the middling flock | 3 | 310 µs | 5,500 µs |
| A straggler, as far from the dense flock | 100 | 15 µs | 4,700 µs |

A straggler's search goes through the stored tiles, and only measures the items of the nearest. If a search has to visit them all, as when its test turns down every key, it puts them all in order of distance, which took 6 s for 5,000,000 tiles.

## Rectangles
A long aisle doesn't pay for the circle around it. But `within_rectangle` checks items one at a time, so for a shape that's nearly square, `each_within` on the circle around it can still be quicker.
