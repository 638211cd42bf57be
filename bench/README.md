# Benchmarks
Each of these programs has a script in ../test, which builds and runs it. A table is a set's list of
all its runs, which "Speed and memory" in ../README.md explains.

bench/survey.stet is a planting survey in map coordinates, on a 2.5 m grid that's turned by 17
degrees. These times are the same whether its steps are given to the millimetre or taken from
floats. Run on both grids, it peaks at 10 MB, including its own input.

| Job | Four cores | One core |
|-|-|-|
| 20,000 parcels of 4 to 60 corners made and counted, with the runs of 2,000 listed | 20 ms | 20 ms |
| 2,000 disks with radii of 100 to 800 m counted | 1.1 ms | 1.1 ms |
| A forest of 50,000 corners made, with its 550,000 runs listed, and 100,000 positions there and back | 14 ms | 20 ms |
| A disk of radius 10^8 m counted, with 1,000 positions there and back | 2.5 ms | 5 ms |

These are from bench/main.stet, on four cores.

| Shape | Points | Making its set | A position, there and back |
|-|-|-|-|
| Triangle on a skewed grid | 5 × 10^18 | 0.03 ms | 0.01 ms |
| Ring of 1,000,000 corners | 4 × 10^18 | 1.3 s, after 0.1 s to check it | 0.8 ms |
| Comb with 2,000 edges in every row | 10^15 | 1 ms | 1.3 ms |
| Disk of radius 10^6 | 3 × 10^12 | 0.3 ms | 0.001 ms |
| The largest disk that fits | 9 × 10^18 | 30 ms | 0.002 ms |

bench/forest.stet cuts 1,000 ponds, 1,000 yards and 20 roads out of a forest of 50,000 corners.

| Grid | Cutting | Counting | Making a set | 10,000 positions, there and back |
|-|-|-|-|-|
| 2.5 m, with everything to the millimetre | 0.1 s | 1 ms | 0.1 s | 1 ms |
| 2.5 m, with everything from floats | 0.2 s | 1 ms | 0.3 s | 1 ms |
| 2 cm, from floats, which is too fine for a table | 0.2 s | 70 ms | 0.5 s | 1.5 s |

bench/parcels.stet sorts 10,000 trees into 1,000 parcels. Each parcel is asked about each point.

| Parcels | Four cores | One core |
|-|-|-|
| Fields of 60 corners, fields with ponds, or disks, on a 2.5 m grid | 0.1 s | 0.3 s |
| The same on a 2 cm grid, which is too fine for tables | 0.3 s | 1.3 s |
| Strips 10 km long, on a grid that's given to the millimetre | 0.3 s | 1 s |
| The same on a grid from floats | 1.1 s | 4.6 s |

bench/map.stet has grids of 1 and 2 mm. Its times are the same near (0, 0) and in map coordinates.

| Job | Four cores |
|-|-|
| 1,000 disks of radius 150 m counted, or 10,000 trees sorted into them | 0.1 s |
| A 10 km field with 1,000 ponds counted, or its set made | 0.1 s |
| 1,000 positions in that set, there and back | 0.05 s |

bench/listings.stet goes through sets that have few points for their rows and edges, on one core.

| Set | Points | Listing it |
|-|-|-|
| A disk on the golden-ratio lattice, whose rows are a millionth of a column apart | 196,327 | 0.6 s |
| A box on that lattice | 250,000 | 0.2 s |
| A disk on the integers, described by the steps (987, 610) and (610, 377) | 31,417 | 0.01 s |
| The border of a ragged fence of 50,000 corners, with or without cut-outs | 336,575 | 0.2 s |

bench/misses.stet gives each of 1,000 parcels its estate's 1,000 yards, in 0.2 s and 370 MB.
bench/combs.stet checks polygons of a million edges that are all level with each other.
