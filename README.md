# Snow Leopard Range Futures

Follows simulated snow leopards as they claim territories and disperse between mountain ranges, and
ranks the corridors whose loss would most endanger small populations.
