# blend
Interleaves several lists in whole-number proportions.
