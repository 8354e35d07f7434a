#!/bin/sh
# Runs the README's example of a memory map, at the full effort.
set -eu

cp "$(dirname "$0")/../example.txt" "$(dirname "$0")/../example_map.txt" .
"$PROGRAM" example.txt -n 3 -e 0-fffff --memory-map example_map.txt --need 3G > out
diff - out <<END
badmem=0x731a000,0xfffffffffff7b000,0x2a5c4000,0xffffffffffffc000,0x40103000,0xfffffffffc3ff000

Address             Mask
0x000000000731a000  0xfffffffffff7b000
0x000000002a5c4000  0xffffffffffffc000
0x0000000040103000  0xfffffffffc3ff000

Memory lost: 24 pages (96 KiB)
  failing:   10 pages (40 KiB)
  good:      14 pages (56 KiB)
Memory left: 1,048,199 pages (4 GiB)

Likely stuck address bits: none
END
