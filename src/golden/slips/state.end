
2143854249 2467 7 2 2056
