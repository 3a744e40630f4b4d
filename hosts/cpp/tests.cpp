// Tests the library as a C++ application sees it. The geometry has its own tests, in Stet.
#include <algorithm>
#include <chrono>
#include <cmath>
#include <future>
#include <random>
#include <set>

#include "patterns.hpp"

using foldflat::items, foldflat::Progress;
using namespace std::chrono_literals;

template <class Error, class Action>
bool throws(Action action) {
  try {
    action();
  } catch (const Error&) {
    return true;
  }
  return false;
}

// Cancels the check if it isn't done in time.
foldflat::Report check_within(std::chrono::seconds limit, const Pattern& pattern,
                              std::optional<foldflat::Mark> mark = {}) {
  auto deadline = std::chrono::steady_clock::now() + limit;
  auto in_time = [&](const Progress&) { return std::chrono::steady_clock::now() < deadline; };
  return pattern.check({.keep_going = in_time, .mark = mark});
}

void returns_the_folded_shape_and_its_order() {
  Pattern pattern(3, 1);
  pattern.add({2, 0}, {2, 1}, true);
  auto report = pattern.check();
  EXPECT(report.stacking() && !report.conflicts() && !report.doubt());
  EXPECT(report.stacking()->order.size == 1);

  auto& flap = items(report.panels)[items(report.stacking()->order)[0].upper];
  EXPECT(!flap.is_face_up && flap.folded.size == 4);
  for (std::size_t at = 0; at < 4; at++) {
    EXPECT(std::abs(items(flap.folded)[at].x - (4 - items(flap.corners)[at].x)) < 1e-12);
  }
}

void refuses_a_bad_drawing() {
  Pattern pattern(1, 1);
  pattern.add({0, 0}, {NAN, 1}, true);
  try {
    pattern.check();
    EXPECT(false);
  } catch (const foldflat::BadPattern& error) {
    EXPECT(error.reason.kind == foldflat_BadPattern_bad_crease && error.reason.bad_crease == 0);
    EXPECT(std::string(error.what()).starts_with("crease 0"));
  }

  EXPECT(throws<foldflat::BadPattern>([] { foldflat::check({}, {}); }));
  pattern.creases[0] = {{0, 0}, {1, 1}, 7};
  EXPECT(throws<std::logic_error>([&] { pattern.check(); }));
}

void takes_the_callers_tolerances() {
  Pattern pattern(1, 1);
  pattern.add({0.5, 0}, {0.5, 0.9995}, true);
  auto report = pattern.check();
  EXPECT(report.doubt() && report.doubt()->kind == foldflat_Doubt_doubtful_vertices);
  EXPECT(report.doubt()->doubtful_vertices.size == 1);
  EXPECT(pattern.check({.tolerances = {.join = 1e-5, .flag = 1e-4}}).conflicts());
  EXPECT(pattern.check({.tolerances = {.join = 1e-3, .flag = 1e-2}}).stacking());
}

void is_undecided_when_canceled() {
  int searches = 0;
  auto report = miura(8, 0).check({.keep_going = [&](const Progress& progress) {
    return progress.stage != foldflat_Stage_searching || ++searches < 3;
  }});
  EXPECT(searches == 3 && report.doubt() && report.doubt()->kind == foldflat_Doubt_canceled);
  EXPECT(report.panels.size == 64);
}

void passes_on_an_exception_from_the_callback() {
  struct Closed {};
  EXPECT(throws<Closed>([] {
    miura(8, 0).check({.keep_going = [](const Progress&) -> bool { throw Closed{}; }});
  }));
}

void carries_on_after_running_out_of_memory() {
  EXPECT(throws<std::bad_alloc>([] { miura(16, 0).check({.memory_limit = 1 << 20}); }));
  EXPECT(miura(16, 0).check().stacking());
}

void checks_on_several_threads_at_once() {
  std::vector<std::future<foldflat::Report>> checks;
  for (int size = 10; size < 14; size++) {
    checks.push_back(std::async(std::launch::async, [=] { return miura(size, 0).check(); }));
  }
  for (std::size_t size = 10; size < 14; size++) {
    auto report = checks[size - 10].get();
    EXPECT(report.stacking() && report.stacking()->bottom_up.size == size * size);
  }
}

void handles_large_patterns() {
  auto map = miura(32, 0).check();
  EXPECT(map.stacking() && map.stacking()->order.size == 1024 * 1023 / 2);

  auto tessellation = miura(64, 0.4).check();
  EXPECT(tessellation.stacking() && tessellation.faces.size == 4096);
}

void finds_a_small_conflict_in_a_large_pattern() {
  // A pleat, except that one narrow panel has both of its neighbors folded onto its front.
  Pattern pattern(1000, 1000);
  for (int x = 1; x < 500; x++) pattern.add({2.0 * x, 0}, {2.0 * x, 1000}, x % 2 == (x <= 251));
  for (auto* end : {&pattern.creases[251].from, &pattern.creases[251].to}) end->x -= 1;

  auto report = pattern.check({.tolerances = {.join = 1e-6, .flag = 1e-4}});
  EXPECT(report.conflicts() && report.conflicts()->size == 1);
  auto& spot = items(*report.conflicts())[0].spot;
  EXPECT(spot.faces.size == 3 && spot.creases.size == 2 && items(spot.creases)[0] == 250);
}

void chooses_the_folds_of_large_patterns() {
  for (auto pattern : {miura(64, 0.4), miura(32, 0)}) {
    for (auto& crease : pattern.creases) crease = foldflat::open_crease(crease.from, crease.to);
    auto report = pattern.check();
    EXPECT(report.stacking() && report.stacking()->stretches.size == pattern.creases.size());

    pattern.creases.clear();
    for (auto& stretch : items(report.stacking()->stretches)) {
      pattern.creases.push_back({stretch.from, stretch.to, stretch.fold});
    }
    auto fixed = pattern.check();
    EXPECT(fixed.stacking() && fixed.stacking()->stretches.size == 0);
  }
}

void reverses_just_the_mistakes(int size, std::chrono::seconds limit) {
  auto pattern = miura(size, 0.4);
  const std::set<std::size_t> mistakes = {100, 200, 300};
  for (std::size_t at = 0; at < pattern.creases.size(); at++) {
    auto [from, to, fold] = pattern.creases[at];
    bool is_valley = (fold == foldflat_Fold_valley) != mistakes.contains(at);
    pattern.creases[at] = (is_valley ? foldflat::leans_valley : foldflat::leans_mountain)(from, to);
  }

  auto report = check_within(limit, pattern);
  EXPECT(report.stacking() && report.stacking()->stretches.size == pattern.creases.size());
  for (auto& stretch : items(report.stacking()->stretches)) {
    EXPECT(stretch.is_reversed == mistakes.contains(items(stretch.creases)[0]));
  }
}

void refuses_a_bad_mark() {
  for (double x : {1.0, 3.0, double(NAN)}) {
    try {
      miura(2, 0).check({.mark = foldflat::front_at({x, 0.5})});
      EXPECT(false);
    } catch (const foldflat::BadPattern& error) {
      EXPECT(error.reason.kind == foldflat_BadPattern_bad_mark);
      EXPECT(std::string(error.what()).starts_with("the mark"));
    }
  }

  EXPECT(throws<std::logic_error>([] { miura(2, 0).check({.mark = {{{0.5, 0.5}, 7}}}); }));
}

void shows_either_side(Pattern pattern, foldflat::Point at, std::chrono::seconds limit) {
  for (auto& crease : pattern.creases) crease = foldflat::open_crease(crease.from, crease.to);
  for (auto mark : {foldflat::front_at(at), foldflat::back_at(at)}) {
    auto report = check_within(limit, pattern, mark);
    EXPECT(report.stacking() && report.stacking()->shows_mark);
  }
}

void answers_a_map_that_leans_like_an_accordion() {
  Pattern pattern(120, 120);
  for (int line = 1; line < 12; line++) {
    auto leans = line % 2 ? foldflat::leans_valley : foldflat::leans_mountain;
    pattern.creases.push_back(leans({10.0 * line, 0}, {10.0 * line, 120}));
    pattern.creases.push_back(leans({0, 10.0 * line}, {120, 10.0 * line}));
  }

  std::mt19937 random;
  for (int order = 0; order < 20; order++) {
    auto report = check_within(10s, pattern);
    EXPECT(report.stacking() && report.stacking()->stretches.size == 264);
    auto stretches = items(report.stacking()->stretches);
    EXPECT(std::ranges::count(stretches, true, &foldflat_Stretch::is_reversed) == 61);
    std::ranges::shuffle(pattern.creases, random);
  }
}

void shows_a_mark_on_a_box_pleating_grid() {
  Pattern pattern(200, 200);
  for (double at = 10; at < 200; at += 10) {
    double low = std::max(2 * at - 200, 0.0), high = std::min(2 * at, 200.0);
    pattern.creases.push_back(foldflat::open_crease({at, 0}, {at, 200}));
    pattern.creases.push_back(foldflat::open_crease({0, at}, {200, at}));
    pattern.creases.push_back(foldflat::open_crease({low, high}, {high, low}));
    pattern.creases.push_back(foldflat::open_crease({200 - low, high}, {200 - high, low}));
  }

  std::mt19937 random;
  for (int order = 0; order < 3; order++) {
    for (foldflat::Point at : {foldflat::Point{97, 105}, {103, 105}, {97, 95}}) {
      auto report = check_within(10s, pattern, foldflat::front_at(at));
      EXPECT(report.stacking() && report.stacking()->shows_mark && report.faces.size == 800);
    }
    std::ranges::shuffle(pattern.creases, random);
  }
}

void takes_a_crease_in_very_many_pieces() {
  Pattern pattern(90000, 90000);
  for (double x = 0; x < 90000; x++) pattern.add({x, 40000}, {x + 1, 40000}, true);
  auto report = check_within(10s, pattern);
  EXPECT(report.stacking() && report.faces.size == 2);
}

int main() {
  returns_the_folded_shape_and_its_order();
  refuses_a_bad_drawing();
  takes_the_callers_tolerances();
  is_undecided_when_canceled();
  passes_on_an_exception_from_the_callback();
  carries_on_after_running_out_of_memory();
  checks_on_several_threads_at_once();
  handles_large_patterns();
  finds_a_small_conflict_in_a_large_pattern();
  chooses_the_folds_of_large_patterns();
  reverses_just_the_mistakes(15, 10s);
  reverses_just_the_mistakes(64, 120s);
  answers_a_map_that_leans_like_an_accordion();
  refuses_a_bad_mark();
  shows_either_side(miura(15, 0.4), {14.7, 0.5}, 10s);
  shows_either_side(miura(64, 0.4), {63.7, 0.5}, 120s);
  shows_either_side(miura(32, 0), {10.5, 20.5}, 120s);
  shows_a_mark_on_a_box_pleating_grid();
  takes_a_crease_in_very_many_pieces();
}
