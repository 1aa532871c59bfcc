# Traditional ribs and textures.

Pattern: Stockinette
Row 1 (RS): Knit.
Row 2: Purl.

Pattern: Seed Stitch
Row 1: k1, *p1, k1; rep from * to end.
Repeat row 1.

Pattern: Double Rib
Row 1 (RS): k2, *p2, k2; rep from * to end.
Row 2: p2, *k2, p2; rep from * to end.

Pattern: Twisted Rib
Row 1 (RS): k1 tbl, *p1, k1 tbl; rep from * to end.
Row 2: p1 tbl, *k1, p1 tbl; rep from * to end.

Pattern: Basketweave
Rows 1 and 5 (RS): Knit.
Rows 2 and 4: k5, *p3, k5; rep from * to end.
Row 3: p5, *k3, p5; rep from * to end.
Rows 6 and 8: k1, *p3, k5; rep from * to last 4 sts, p3, k1.
Row 7: p1, *k3, p5; rep from * to last 4 sts, k3, p1.

Pattern: Eye of Partridge
Row 1 (RS): k1, *sl1, k1; rep from * to end.
Rows 2 and 4: Purl.
Row 3: k2, *sl1, k1; rep from * to last st, k1.

Pattern: Trinity Stitch
Rows 1 and 3 (RS): Purl.
Row 2: k1, *kpk, p3tog; rep from * to last st, k1.
Row 4: k1, *p3tog, kpk; rep from * to last st, k1.

Pattern: Bobble Dots
Rows 1 and 5 (RS): Knit.
Row 2 and all WS rows: Purl.
Row 3: k2, *mb, k5; rep from * to last 3 sts, mb, k2.
Row 7: k5, *mb, k5; rep from * to end.
