expect stems("Buses cancelled, prices WAITING") == stems("bus cancel priced wait")
expect stems("The driver’s bodies, cafés") == stems("drivers body cafe")
expect stems("It isn’t what I'd have, is it?").is_empty()
expect stems("far") != stems("fares")
