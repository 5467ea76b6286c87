# Cheap for What It Is
A classified ads broker where buyers subscribe to bargains, judged against the recent prices of comparable items.
