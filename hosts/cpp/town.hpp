// A made-up town for the demo and the tests.
#pragma once

#include <cmath>

#include "prompter.hpp"

// Returns the position that's so many meters east and north of the town's center.
inline walking::Position place(double east, double north) {
  const double meters_per_degree = 111194.93, latitude = 50;
  return {latitude + north / meters_per_degree, 14 + east / (meters_per_degree * std::cos(latitude * M_PI / 180))};
}
