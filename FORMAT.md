# The segment file, version 1

Numbers are little-endian, with no padding. A *time* is an i64 of microseconds since 1970, in the years 0 to 9999. A *name* is a u32 count of bytes, and then that much UTF-8, with no ASCII capitals. It isn't empty, has no ASCII space at an end, and has no control characters, line separators or marks that change the text's direction. A *link* is a u64 offset from the start of the file.

| Part | Fields |
|-|-|
| Header | the 8 bytes `SAILSEGS`, u32 version, link to the first directory or 0 |
| Directory | link to the next directory or 0, u32 count, that many entries |
| Entry | object's name, center's name, start time, end time, link to the segment's data |
| Data | the first piece's start time, u64 count, that many pieces |
| Piece | end time, u32 count, that many coefficients from degree 0 up, each as f64 x, y and z |
| Trailer | u32 CRC-32, as in zlib, of every byte before it |

Each directory is followed by its segments' data, in order. A link has to lead past everything that comes before it in that order, so parts can't loop or overlap. The trailer comes straight after the last part. `sail` writes up to 32 entries in a directory.

An entry's object and center differ, and its pieces cover its times. Every piece ends after it starts and has at least one coefficient, and all are finite.

Entries are in the order that they were added. An object's position at time t comes from its last entry that has start ≤ t ≤ end. If such entries lead from center to center back to where they began, the first of them in the file isn't used at t.

Each piece starts where the one before ends, and the later piece is used at that instant. For a piece from a to b, the position is the sum of c[k] T[k](x), where T[k] is the Chebyshev polynomial of degree k, and x = (2t − a − b) / (b − a). The velocity is that sum's rate of change, and isn't stored. After an extract, pieces may reach beyond their entry's times. They must not be used there.
