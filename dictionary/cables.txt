# Traditional cables.

Pattern: Rope Cable Rib
Note: Row 1 adds stitches, since cables pull in.
Row 1 (WS): k2, *p1, m1, p1, m1, k2; rep from * to end.
Row 2: p2, *k4, p2; rep from * to end.
Rows 3 and 5: k2, *p4, k2; rep from * to end.
Row 4: p2, *c4b, p2; rep from * to end.
Repeat rows 2-5.

Pattern: Honeycomb
Row 1 (RS): k1, *c4b, c4f; rep from * to last st, k1.
Row 2 and all WS rows: Purl.
Rows 3 and 7: Knit.
Row 5: k1, *c4f, c4b; rep from * to last st, k1.

Pattern: Plait Panel
Rows 1 and 5 (RS): p2, k9, p2.
Row 2 and all WS rows: k2, p9, k2.
Row 3: p2, c6f, k3, p2.
Row 7: p2, k3, c6b, p2.
