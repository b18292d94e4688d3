
1348479661 4406 14 2 1724
