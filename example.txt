# A bad row
0x2a5c4008
0x2a5c4f10
0x2a5c5318
0x2a5c7ff0

# A bad column
0x40103a40
0x40503a40
0x40903a40
0x41d03a40
0x42103a40

# Two weak cells
0x0731e2c8
0x0739a150
