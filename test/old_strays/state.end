
2693339865 28283 98 2 5363
