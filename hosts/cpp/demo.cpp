// A small caller, which checks a few patterns on a 150 mm square and prints what it's told.
#include <chrono>
#include <iostream>
#include <optional>
#include <vector>

#include "foldflat.hpp"

using foldflat::items, foldflat::mountain, foldflat::valley;
using foldflat::leans_valley, foldflat::open_crease;
using foldflat::back_at, foldflat::front_at;

namespace {

std::ostream& operator<<(std::ostream& out, foldflat::Point at) {
  return out << "(" << at.x << ", " << at.y << ")";
}

std::ostream& operator<<(std::ostream& out, const foldflat_IntList& list) {
  for (auto index : items(list)) out << " " << index;
  return out;
}

std::ostream& operator<<(std::ostream& out, const foldflat_Spot& spot) {
  return out << "at " << spot.at << ", creases" << spot.creases << ", faces" << spot.faces;
}

const char* describe_notice(foldflat_NoticeKind kind) {
  switch (kind) {
    case foldflat_NoticeKind_joined: return "lines were joined";
    case foldflat_NoticeKind_near_miss: return "lines almost meet";
    case foldflat_NoticeKind_doubled: return "creases lie on each other";
    default: return "part of a crease was left out";
  }
}

const char* describe_flaw(foldflat_Flaw flaw) {
  switch (flaw) {
    case foldflat_Flaw_odd_creases: return "an odd number of creases";
    case foldflat_Flaw_unbalanced_angles: return "the angles don't balance";
    case foldflat_Flaw_unbalanced_folds: return "mountains and valleys don't differ by two";
    case foldflat_Flaw_trapped_wedge: return "a narrow wedge is trapped";
    default: return "the layers collide";
  }
}

void show(const char* title, const std::vector<foldflat::Crease>& creases,
          std::optional<foldflat::Mark> mark = std::nullopt) {
  const std::vector<foldflat::Point> square = {{0, 0}, {150, 0}, {150, 150}, {0, 150}};

  // An application would move its progress bar here, and look at its Cancel button.
  auto deadline = std::chrono::steady_clock::now() + std::chrono::seconds(30);
  auto keep_going = [&](const foldflat::Progress&) {
    return std::chrono::steady_clock::now() < deadline;
  };
  auto report = foldflat::check(square, creases, {.keep_going = keep_going, .mark = mark});

  std::cout << title << "\n";
  for (auto& notice : items(report.notices)) {
    std::cout << "  note: " << describe_notice(notice.kind) << " at " << notice.at << ", creases"
              << notice.creases << ", gap " << notice.gap << "\n";
  }

  if (auto* stacking = report.stacking()) {
    std::cout << "  folds flat, with " << report.faces.size << " faces\n";
    if (mark) {
      std::cout << "  the mark at " << mark->at
                << (stacking->shows_mark ? " shows\n" : " doesn't show\n");
    }
    for (auto& stretch : items(stacking->stretches)) {
      std::cout << (stretch.fold == foldflat_Fold_mountain ? "  mountain" : "  valley") << " from "
                << stretch.from << " to " << stretch.to << ", creases" << stretch.creases
                << (stretch.is_reversed ? ", reversed\n" : "\n");
    }
    for (auto index : items(stacking->bottom_up)) {
      auto& panel = items(report.panels)[index];
      std::cout << "  face " << panel.face << (panel.is_face_up ? ", front up:" : ", back up:");
      for (auto corner : items(panel.folded)) std::cout << " " << corner;
      std::cout << "\n";
    }
  } else if (auto* conflicts = report.conflicts()) {
    for (auto& conflict : items(*conflicts)) {
      std::cout << "  impossible: " << describe_flaw(conflict.flaw) << " " << conflict.spot << "\n";
    }
  } else if (report.doubt()->kind == foldflat_Doubt_imprecise) {
    std::cout << "  undecided: the drawing is too rough " << report.doubt()->imprecise << "\n";
  } else if (report.doubt()->kind == foldflat_Doubt_too_fine) {
    std::cout << "  undecided: the detail is too fine " << report.doubt()->too_fine << "\n";
  } else if (report.doubt()->kind == foldflat_Doubt_grazing) {
    std::cout << "  undecided: the layers barely collide " << report.doubt()->grazing << "\n";
  } else if (report.doubt()->kind == foldflat_Doubt_doubtful_vertices) {
    for (auto& spot : items(report.doubt()->doubtful_vertices)) {
      std::cout << "  undecided: a doubtful vertex " << spot << "\n";
    }
  } else {
    std::cout << "  undecided: canceled\n";
  }
}

}  // namespace

int main() {
  show("In quarters, listed from the bottom up",
       {valley({75, 0}, {75, 150}), valley({0, 75}, {75, 75}), mountain({75, 75}, {150, 75})});
  show("Two long flaps on a narrow middle", {valley({60, 0}, {60, 150}), valley({90, 0}, {90, 150})});
  show("A crease that stops short", {mountain({75, 0}, {75, 149.9})});
  show("A crease that stops well short", {mountain({75, 0}, {75, 149.8})});
  show("In quarters, with the folds chosen",
       {open_crease({75, 0}, {75, 150}), open_crease({0, 75}, {150, 75})});
  show("Two long flaps, with one reversed",
       {leans_valley({60, 0}, {60, 150}), leans_valley({90, 0}, {90, 150})});

  const std::vector letter = {valley({45, 0}, {45, 150}), valley({105, 0}, {105, 150})};
  show("A letter, with the back of its right flap marked", letter, back_at({130, 75}));
  show("A letter, with its inside marked", letter, front_at({75, 75}));
}
