# Traditional lace stitches.

Pattern: Feather and Fan
Note: The cast-on edge falls into scallops.
Row 1 (RS): Knit.
Row 2: Purl.
Row 3: k2, *(k2tog) 3 times, (yo, k1) 6 times, (k2tog) 3 times; rep from * to last 2 sts, k2.
Row 4: Knit.

Pattern: Horseshoe Lace
Row 1 (RS): k1, *yo, k3, sk2p, k3, yo, k1; rep from * to end.
Row 2 and all WS rows: Purl.
Row 3: p1, *k1, yo, k2, sk2p, k2, yo, k1, p1; rep from * to end.
Row 5: p1, *k2, yo, k1, sk2p, k1, yo, k2, p1; rep from * to end.
Row 7: p1, *k3, yo, sk2p, yo, k3, p1; rep from * to end.

Pattern: Little Arrowhead
Row 1 (RS): k1, *yo, ssk, k1, k2tog, yo, k1; rep from * to end.
Row 2 and all WS rows: Purl.
Row 3: k2, *yo, s2kp, yo, k3; rep from * to last 5 sts, yo, s2kp, yo, k2.

Pattern: Cat's Paw
Row 1 (RS): k2, *k1, k2tog, yo, k1, yo, ssk, k3; rep from * to last 2 sts, k2.
Row 2 and all WS rows: Purl.
Row 3: k2, *k2tog, yo, k3, yo, ssk, k2; rep from * to last 2 sts, k2.
Row 5: k2, *k2, yo, sk2p, yo, k4; rep from * to last 2 sts, k2.
Row 7: Knit.

Pattern: Vine Lace
Row 1 (RS): k3, *yo, k2, ssk, k2tog, k2, yo, k1; rep from * to last st, k1.
Rows 2 and 4: Purl.
Row 3: k2, *yo, k2, ssk, k2tog, k2, yo, k1; rep from * to last 2 sts, k2.

Pattern: Razor Shell
Row 1 (RS): k1, *yo, k2, sk2p, k2, yo, k1; rep from * to end.
Row 2: Purl.

Pattern: Diamond Lace
Row 1 (RS): k1, *k2, k2tog, yo, k1, yo, ssk, k3; rep from * to end.
Row 2 and all WS rows: Purl.
Row 3: k1, *k1, k2tog, yo, k3, yo, ssk, k2; rep from * to end.
Row 5: k1, *k2tog, yo, k5, yo, ssk, k1; rep from * to end.
Row 7: k1, *k1, yo, ssk, k3, k2tog, yo, k2; rep from * to end.
Row 9: k1, *k2, yo, ssk, k1, k2tog, yo, k3; rep from * to end.
Row 11: k1, *k3, yo, s2kp, yo, k4; rep from * to end.

Pattern: Gull Wings
Row 1 (RS): *k1, k2tog, yo, k1, yo, ssk, k1; rep from * to end.
Rows 2 and 4: Purl.
Row 3: *k2tog, yo, k3, yo, ssk; rep from * to end.

Pattern: Faggot Mesh
Row 1: k1, *yo, k2tog; rep from * to last st, k1.
Repeat row 1.

Pattern: Quatrefoil Eyelets
Row 1 and all WS rows: Purl.
Row 2: k4, *yo, ssk, k6; rep from * to last 4 sts, yo, ssk, k2.
Row 4: k2, *k2tog, yo, k1, yo, ssk, k3; rep from * to last 6 sts, k2tog, yo, k1, yo, ssk, k1.
Row 6: As row 2.
Row 8: Knit.

Pattern: Bluebell Rib
Note: The stitch count grows on row 5, and comes back on row 7.
Rows 1 and 3 (RS): p2, *k1, p2; rep from * to end.
Rows 2 and 4: k2, *p1, k2; rep from * to end.
Row 5: p2, *yo, k1, yo, p2; rep from * to end.
Row 6: k2, *p3, k2; rep from * to end.
Row 7: p2, *s2kp, p2; rep from * to end.
Row 8: As row 2.

Pattern: Fir Cone
Note: Row 5 has lost a yarn over on purpose, to show how a slip is flagged.
Rows 1 and 3 (RS): k1, *yo, k3, sk2p, k3, yo, k1; rep from * to end.
Row 2 and all WS rows: Purl.
Row 5: k1, *yo, k3, sk2p, k4; rep from * to end.
Rows 7, 9 and 11: k2tog, *k3, yo, k1, yo, k3, sk2p; rep from * to last 9 sts,
  k3, yo, k1, yo, k3, ssk.
