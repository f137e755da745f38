# Special Price Claims

A manufacturer's HTTP service, on Postgres, that checks distributors' claims for discounted resales.
