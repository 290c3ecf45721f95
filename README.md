# Meals in the Home Freezer

An HTTP service, on Postgres, that estimates the frozen meals left in each senior's home and fills the next box for variety, space and a storm reserve.
