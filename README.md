# A Hall for Every Seat

An HTTP service for a weekly design game, in which acoustics trainees place panels in a mentor's
hall and hear from a simulated audience after each night's concert. SPEC.md has the brief.
