// Turns cumulative meter readings into half-hourly usage, for a batch job in C.
