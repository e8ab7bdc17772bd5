First dive, to a wreck at 40 m, on air:
  On reaching the wreck, the no-stop time is  7:08, set by the 5-minute tissue.
  After  5 min, the trip back takes  4:27.
  After 10 min, the trip back takes  5:15, and the 5-minute tissue sets a ceiling of 4.2 m.
  After 15 min, the trip back takes 12:04, and the 5-minute tissue sets a ceiling of 6.3 m.
  After 20 min, the trip back takes 18:24, and the 5-minute tissue sets a ceiling of 7.4 m.
  After 25 min, the trip back takes 23:11, and the 5-minute tissue sets a ceiling of 7.9 m.
  On leaving the wreck, the slate has 24:27 to the surface.
     6.0 m for  9 min, for the 20-minute tissue.
     3.0 m for 11 min, for the 20-minute tissue.
  Stop at  6.0 m for  8:27, for the 20-minute tissue.
  Stop at  3.0 m for 10:17, for the 20-minute tissue.
  Surfaced, and was never over a limit.
Between the dives, looking ahead:
  Another  7 min at the wreck has no stops after a break of 38:32, for the 80-minute tissue.
  Another 25 min at the wreck needs stops even when rested, for the 5-minute tissue.
The same dive after an hour at the surface, but skipping the stops:
  On reaching the wreck, the no-stop time is  7:08, set by the 5-minute tissue.
  After  5 min, the trip back takes  4:27.
  After 10 min, the trip back takes  5:59, and the 5-minute tissue sets a ceiling of 4.2 m.
  After 15 min, the trip back takes 29:03, and the 5-minute tissue sets a ceiling of 6.3 m.
  After 20 min, the trip back takes 51:00, and the 5-minute tissue sets a ceiling of 7.4 m.
  After 25 min, the trip back takes 68:52, and the 5-minute tissue sets a ceiling of 7.9 m.
  Over a limit for 42 s so far. At worst, was at 0.0 m with a ceiling of 5.9 m.
