# Scheduled key rollover service

An HTTP service that rolls the signing keys of DNSSEC zones, and keeps each plan in Postgres.
