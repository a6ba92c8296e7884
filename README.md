# Retired drives to the shredder

An HTTP service on Postgres that follows retired disks through sealed bins, and works out which can be certified as destroyed.
