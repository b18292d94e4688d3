
3785686169 2053 6 2 1724
