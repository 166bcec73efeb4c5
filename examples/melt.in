# Melts an alloy at {{=temperature}} K
temperature = {{300..500 by 50}}
pressure    = {{1, 10, 100}}
thermostat  = {{berendsen, nose-hoover}}
timestep    = {{0.002, 0.001}}
steps       = {{50000, 100000}}
seed        = {{1..4}}
@@tie timestep steps
@@exclude temperature >= 450 and pressure == 1
@@exclude thermostat == berendsen and timestep > 0.001
