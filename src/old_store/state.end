
3190992342 12712 21 2 4488
