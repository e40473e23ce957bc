# Boot Progress Estimator

An HTTP service that tells a booting kiosk or set-top unit how far along it is. It keeps its data in Postgres 14 or later.
