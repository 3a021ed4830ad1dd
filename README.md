# Handover Before Graduation

An HTTP service that predicts when a student club's systems will lose their last capable maintainer,
and schedules handovers around exams and departures.
