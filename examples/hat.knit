# Eyelet hat, to fit a head of 48 (53, 58) cm
Sizes: S (M, L)

Cast on 80 (88, 96) sts
Rnds 1-8: (k2, p2) to end
Rnd 9: (k10 (11, 12), m1) to end  # 8 more
Rnd 10: k2, (yo, k2tog) to last 2, k2
Rnd 11: knit
Rnd 12: k2, (ssk, yo) to last 2, k2
Rnd 13: knit
Repeat rnds 10-13 5 (6, 7) more times

# Crown
Rnd 14: (k9 (10, 11), k2tog) to end
Rnd 15: (k2, k2tog) to end
Rnd 16: knit
Rnd 17: (k1, k2tog) to end
Rnds 18-19: k2tog to end — 10 (11, 12) sts
Fasten off.
