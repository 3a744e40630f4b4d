// Patterns and a check macro for the C++ tests.
#pragma once

#include <cstdio>
#include <cstdlib>
#include <vector>

#include "foldflat.hpp"

#define EXPECT(condition)                                                     \
  do {                                                                        \
    if (!(condition)) {                                                       \
      std::fprintf(stderr, "%s:%d: %s\n", __FILE__, __LINE__, #condition);    \
      std::exit(1);                                                           \
    }                                                                         \
  } while (false)

struct Pattern {
  std::vector<foldflat::Point> outline;
  std::vector<foldflat::Crease> creases;

  Pattern(double width, double height) : outline{{0, 0}, {width, 0}, {width, height}, {0, height}} {}

  void add(foldflat::Point from, foldflat::Point to, bool is_valley) {
    creases.push_back(is_valley ? foldflat::valley(from, to) : foldflat::mountain(from, to));
  }

  foldflat::Report check(const foldflat::Options& options = {}) const {
    return foldflat::check(outline, creases, options);
  }
};

// A Miura fold, whose upright creases zigzag by `slant`. With no slant, it's a map that folds down
// to one square.
inline Pattern miura(int size, double slant) {
  Pattern pattern(size, size);
  auto at = [&](int x, int y) {
    return foldflat::Point{x + (x > 0 && x < size && y % 2 ? slant : 0), double(y)};
  };
  for (int y = 0; y < size; y++) {
    for (int x = 0; x < size; x++) {
      if (x > 0) pattern.add(at(x, y), at(x, y + 1), x % 2);
      if (y > 0) pattern.add(at(x, y), at(x + 1, y), (x + y + 1) % 2);
    }
  }
  return pattern;
}
