# Whose Chess Pupils Improved

An HTTP service on Postgres that divides each pupil's progress between two chess assessments among the teachers who taught them.
