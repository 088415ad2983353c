# Choosing Tulip Parents

An HTTP service on Postgres that finds pairs of tulips which together offer the wanted traits, can be crossed this spring and aren't too closely related.
