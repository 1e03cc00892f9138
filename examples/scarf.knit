Sizes: S (M, L)
Cast on 40 (43, 48)
Row 1: k2, (yo, k2tog) to last 2, k2
Row 2: purl
Bind off
