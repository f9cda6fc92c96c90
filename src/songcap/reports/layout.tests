expect price(Price { rate: 0.0252, percent: 87.5 }) == "87.5% of 0.0252"
expect price(Price { rate: 0.1, percent: 100 }) == "0.10"
expect price(Price { rate: 10, percent: 100 }) == "10.00"
