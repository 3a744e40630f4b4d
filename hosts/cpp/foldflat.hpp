// The C++20 interface of foldflat. It adds ownership and exceptions to the generated foldflat.h,
// which documents each type's fields.
#pragma once

#include <exception>
#include <functional>
#include <memory>
#include <new>
#include <optional>
#include <span>
#include <stdexcept>
#include <string>

// Otherwise the C types are hidden, and g++ warns about each class that holds one.
#ifndef STET_HIDES_NOTHING
#define STET_HIDES_NOTHING
#endif
#include "foldflat.h"

namespace foldflat {

using Point = foldflat_Point;
using Crease = foldflat_Crease;
using Mark = foldflat_Mark;
using Progress = foldflat_Progress;
using Tolerances = foldflat_Tolerances;

inline Crease mountain(Point from, Point to) { return {from, to, foldflat_Fold_mountain}; }
inline Crease valley(Point from, Point to) { return {from, to, foldflat_Fold_valley}; }

// These have to fold, and the check chooses which way. It reverses as few leanings as it can.
inline Crease open_crease(Point from, Point to) { return {from, to, foldflat_Fold_open}; }
inline Crease leans_mountain(Point from, Point to) {
  return {from, to, foldflat_Fold_leans_mountain};
}
inline Crease leans_valley(Point from, Point to) { return {from, to, foldflat_Fold_leans_valley}; }

// These mark one side of the whole face that a point of the unfolded sheet is in.
inline Mark front_at(Point at) { return {at, foldflat_Side_front}; }
inline Mark back_at(Point at) { return {at, foldflat_Side_back}; }

// Lets a loop run over any of a report's lists. The span lasts as long as the report does.
template <class List>
auto items(const List& list) {
  return std::span<const std::remove_pointer_t<decltype(list.data)>>(list.data, list.size);
}

// The drawing isn't a crease pattern, or its mark isn't in a face. `reason` says why, and where.
struct BadPattern : std::invalid_argument {
  foldflat_BadPattern reason;

  BadPattern(const std::string& message, foldflat_BadPattern why)
      : std::invalid_argument(message), reason(why) {}
};

// Returns false to cancel. It's called often, on the thread that called `check`.
using KeepGoing = std::function<bool(const Progress&)>;

// A foldflat_Report that owns its lists. It can be moved, and copies share them.
class Report : public foldflat_Report {
 public:
  Report(foldflat_Report report, std::shared_ptr<foldflat_Heap> heap)
      : foldflat_Report(report), heap_(std::move(heap)) {}

  // Just one of these three isn't null.
  const foldflat_Stacking* stacking() const {
    return verdict.kind == foldflat_Verdict_folds ? &verdict.folds : nullptr;
  }
  const foldflat_ConflictList* conflicts() const {
    return verdict.kind == foldflat_Verdict_impossible ? &verdict.impossible : nullptr;
  }
  const foldflat_Doubt* doubt() const {
    return verdict.kind == foldflat_Verdict_undecided ? &verdict.undecided : nullptr;
  }

 private:
  std::shared_ptr<foldflat_Heap> heap_;
};

struct Options {
  Tolerances tolerances = foldflat_default_tolerances();
  KeepGoing keep_going = nullptr;
  // The most bytes that a check may use before it throws std::bad_alloc, or 0 for no limit.
  std::size_t memory_limit = 0;
  // What to keep on the outside. The stacking's `shows_mark` says whether it is.
  std::optional<Mark> mark = std::nullopt;
};

namespace detail {

// An exception mustn't pass through the library, so it cancels the check and is thrown afterward.
struct Watcher {
  const KeepGoing& keep_going;
  std::exception_ptr thrown;

  static bool call(void* context, const Progress* progress) noexcept {
    auto& self = *static_cast<Watcher*>(context);
    try {
      return !self.keep_going || self.keep_going(*progress);
    } catch (...) {
      self.thrown = std::current_exception();
      return false;
    }
  }
};

inline void throw_if_stopped(foldflat_TryStatus status) {
  if (status == foldflat_OUT_OF_MEMORY) throw std::bad_alloc();
  if (status != foldflat_RETURNED) throw std::logic_error(foldflat_stopped());
}

}  // namespace detail

// Checks whether a pattern folds flat. Checks share nothing, so several threads may run one each.
// Throws BadPattern, std::bad_alloc or whatever `keep_going` threw. A fold or a side that isn't one
// of those above, or a bug in the library, throws std::logic_error.
inline Report check(std::span<const Point> outline, std::span<const Crease> creases,
                    const Options& options = {}) {
  std::shared_ptr<foldflat_Heap> heap(new foldflat_Heap{}, [](foldflat_Heap* used) {
    foldflat_free_heap(used);
    delete used;
  });
  heap->limit = options.memory_limit;

  detail::Watcher watcher{options.keep_going, nullptr};
  foldflat_ReportOrBadPattern result;
  foldflat_MarkOrNone mark{options.mark.has_value(), options.mark.value_or(Mark{})};
  auto status = foldflat_try_check_marked(heap.get(), {outline.data(), outline.size()},
                                          {creases.data(), creases.size()}, &options.tolerances,
                                          mark, detail::Watcher::call, &watcher, &result);
  if (watcher.thrown) std::rethrow_exception(watcher.thrown);
  detail::throw_if_stopped(status);
  if (result.kind == foldflat_ReportOrBadPattern_ok) return Report(result.ok, std::move(heap));

  foldflat_Text message;
  detail::throw_if_stopped(foldflat_try_explain(heap.get(), &result.failed, &message));
  throw BadPattern(std::string(message.data, message.size), result.failed);
}

}  // namespace foldflat
