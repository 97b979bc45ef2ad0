# School trip consent service

An HTTP service on Postgres that tracks guardians' consent and staff cover for school trips.
