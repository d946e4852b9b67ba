Enjoy free parking and a sauna.
Our pool is open in summer.
