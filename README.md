# Practice dive ascent planner
A library for a classroom dive simulator written in C. It tracks nitrogen in model tissues.

**It's only for teaching. Never use it to plan a real dive.**
