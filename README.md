# River response from storms

A command that recovers a river's unit hydrograph from the records of several storms.
